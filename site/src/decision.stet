// The buttons with which an area manager decides on a return.
import calls
import widgets/dialog
import widgets/toasts
import ../../share/months
import ../../src/returns { Sheet }
import ./moved_cards
import ./own_decisions

type Choice = accept | ask_why

// If the return has changed since it was shown, Stet says so, and they can press again. On the
// list to review, a press is also stopped if the card has just moved.
pub view DecisionButtons(sheet: Sheet, is_on_list: Bool) {
  live decision = calls.deciding_on(sheet.version)
  live name = "{sheet.branch_name}, {months.full_name(sheet.version.month)}"
  live is_accepted = sheet.standing is :accepted(_)
  live verb = if @is_accepted { "Reopen" } else { "Send back" }
  var is_asking_why = false

  // The dialog's own button doesn't come through here, since the dialog names its return.
  fn press(choice: Choice) {
    if is_on_list { moved_cards.check_is_settled(sheet.version, @name) }
    match choice {
      :accept => {
        done = "Accepted {@name}."
        await own_decisions.accept(@decision.seen)
        toasts.show(done, kind: :success)
      }
      :ask_why => @is_asking_why = true
    }
  }

  <div class="row">
    if sheet.may_accept {
      <button class="primary" aria-label="Accept {@name}" on.click={await press(:accept)}>
        "Accept"
      </button>
    }
    if sheet.may_send_back {
      <button
        id={moved_cards.landmark_id(sheet.version)}
        aria-label="{@verb} {@name}"
        on.click={await press(:ask_why)}
      >
        {@verb}
      </button>
      if sheet.is_standing_in {
        <small class="muted">
          "You manage this branch, so another area manager must decide whether to accept it."
        </small>
      } else if not sheet.may_accept and not @is_accepted {
        <small class="muted">"You handed this in, so another area manager has to accept it."</small>
      }
    }
  </div>
  if @is_asking_why {
    <dialog.Dialog aria-label="Give a reason" on.close={@is_asking_why = false}>
      <form
        on.submit={
          await own_decisions.send_back(@decision.seen, form)
          @is_asking_why = false
        }
      >
        <h2>"{@verb} {@name}?"</h2>
        if @is_accepted {
          <p>"It leaves the totals until it's handed in and accepted again."</p>
        }
        <label>
          "What should the branch check?"
          <textarea name="reason" rows="3" required autofocus></textarea>
        </label>
        <footer>
          <button type="button" on.click={@is_asking_why = false}>"Cancel"</button>
          <button class="primary">
            if @is_accepted { "Reopen it" } else { "Send it back" }
          </button>
        </footer>
      </form>
    </dialog.Dialog>
  }
}
