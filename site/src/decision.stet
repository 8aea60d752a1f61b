// The buttons with which an area manager decides on a return.
import calls
import widgets/dialog
import widgets/toasts
import ../../share/months
import ../../src/returns { Sheet }
import ../../src/review
import ./moved_cards

// If the return has changed since it was shown, Stet says so, and they can press again.
pub view DecisionButtons(sheet: Sheet) {
  live decision = calls.deciding_on(sheet.version)
  live name = "{sheet.branch_name}, {months.full_name(sheet.version.month)}"
  live is_accepted = sheet.standing is :accepted(_)
  live verb = if @is_accepted { "Reopen" } else { "Send back" }
  var is_asking_why = false

  <div class="row">
    if sheet.may_accept {
      <button
        class="primary"
        aria-label="Accept {@name}"
        on.click={
          moved_cards.check_is_settled(sheet, @name)
          (seen, done) = (@decision.seen, "Accepted {@name}.")
          await Server.review.accept(seen)
          moved_cards.note_own_decisions([seen.value])
          toasts.show(done, kind: :success)
        }
      >
        "Accept"
      </button>
    }
    if sheet.may_send_back {
      <button
        id={moved_cards.marker(sheet.version.branch_id, sheet.version.month)}
        aria-label="{@verb} {@name}"
        on.click={
          moved_cards.check_is_settled(sheet, @name)
          @is_asking_why = true
        }
      >
        {@verb}
      </button>
      if sheet.is_standing_in {
        <small class="muted">
          "You manage this branch, so another area manager must decide whether to accept it."
        </small>
      } else if not sheet.may_accept and not @is_accepted {
        <small class="muted">"You handed this in, so another area manager has to accept it."</small>
      }
    }
  </div>
  if @is_asking_why {
    <dialog.Dialog aria-label="Give a reason" on.close={@is_asking_why = false}>
      <form
        on.submit={
          seen = @decision.seen
          await Server.review.send_back(seen, form)
          moved_cards.note_own_decisions([seen.value])
          @is_asking_why = false
        }
      >
        <h2>"{@verb} {@name}?"</h2>
        if @is_accepted {
          <p>"It leaves the totals until it's handed in and accepted again."</p>
        }
        <label>
          "What should the branch check?"
          <textarea name="reason" rows="3" required autofocus></textarea>
        </label>
        <footer>
          <button type="button" on.click={@is_asking_why = false}>"Cancel"</button>
          <button class="primary">
            if @is_accepted { "Reopen it" } else { "Send it back" }
          </button>
        </footer>
      </form>
    </dialog.Dialog>
  }
}
