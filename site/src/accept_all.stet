// The button with which an area manager accepts the whole list to review.
import calls
import widgets/dialog
import widgets/toasts
import ../../src/returns { Sheet }
import ../../src/review
import ./return_figures { has_large_swing }
import ./wording

// If the list has changed since it was shown, Stet says so, and they can press again.
pub view AcceptAll(waiting: [Sheet]) {
  live decision = calls.deciding_on(waiting.map(sheet => sheet.version))

  if waiting.size < 2 { return }
  <button
    class="primary"
    on.click={
      label = "Accept {wording.returns(waiting.size)}"
      if await dialog.confirm("Accept all?", detail: outlook(waiting), accept: label) {
        count = await Server.review.accept_all(@decision.seen)
        toasts.show("Accepted {wording.returns(count)}.", kind: :success)
      }
    }
  >
    "Accept all"
  </button>
}

fn outlook(accepting: [Sheet]) -> Text {
  var text = "{wording.returns(accepting.size)} will be accepted."
  swings = accepting.count(has_large_swing)
  if swings > 0 {
    text += " {swings.with_noun("is", "are")} marked “Large swing”."
  }

  text
}
