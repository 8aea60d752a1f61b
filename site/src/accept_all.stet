// The button with which an area manager accepts the whole list to review, apart from any returns
// that they couldn't accept singly.
import calls
import widgets/dialog
import widgets/toasts
import ../../src/returns { Sheet }
import ./own_decisions
import ./return_figures { has_large_swing }
import ./wording

// If the list has changed since it was shown, Stet says so, and they can press again.
pub view AcceptAll(waiting: [Sheet]) {
  live versions = waiting.filter(sheet => sheet.may_accept).map(sheet => sheet.version)
  live decision = calls.deciding_on(@versions)

  if waiting.size < 2 { return }
  <div class="row">
    <button
      class="primary"
      disabled={@versions.is_empty()}
      on.click={
        label = "Accept {wording.returns(@versions.size)}"
        if await dialog.confirm("Accept all?", detail: outlook(waiting), accept: label) {
          count = await own_decisions.accept_all(@decision.seen)
          toasts.show("Accepted {wording.returns(count)}.", kind: :success)
        }
      }
    >
      "Accept all"
    </button>
    if @versions.is_empty() {
      <small class="muted">"Another area manager must decide whether to accept these."</small>
    }
  </div>
}

fn outlook(waiting: [Sheet]) -> Text {
  accepting = waiting.filter(sheet => sheet.may_accept)
  (swings, left) = (accepting.count(has_large_swing), waiting.size - accepting.size)
  var text = "{wording.returns(accepting.size)} will be accepted."
  if swings > 0 {
    text += " {swings.with_noun("is", "are")} marked “Large swing”."
  }

  if left > 0 {
    text += " That leaves {left.with_commas()} for another area manager, since you manage the branch or handed in the figures."
  }

  text
}
