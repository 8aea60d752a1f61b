// One branch's return for one month, and the ways in which it can change.
import ../share/figures { Figures }

pub type Note = Text where it.char_count() <= 500, "Keep the note to 500 characters."

pub type Reason = Text
  where not it.is_blank() and it.char_count() <= 500,
    "Say what needs checking, in up to 500 characters."

pub type Status = waiting | accepted | sent_back

// What a branch manager fills in.
pub data Entry { figures: Figures, note: Note = "" }

pub type Action = handed_in(Entry) | accepted | sent_back(Reason) | reopened(Reason)
pub data Event { at: Moment, user_id: Text, action: Action }

// `author_id` is whoever handed in this entry. The history is oldest first.
pub data Return { entry: Entry, author_id: Text, status: Status, history: List<Event> }

// Each change saves the whole history again, so without a limit one manager could fill the disk. A
// decision starts the count afresh, so that no branch is ever stuck with the wrong figures.
pub const max_hand_ins_in_a_row = 20

pub fn Return.hand_ins_in_a_row(self) -> Int {
  last_decision = @history.find_last_where(event => event.action is not :handed_in(_))
  if last_decision is some(at) { @history.size - 1 - at } else { @history.size }
}

pub fn handed_in(previous: Return?, entry: Entry, user_id: Str, at: Moment) -> Return {
  var history: List<Event> = previous?.history else []
  history.push(Event { at, user_id, action: :handed_in(entry) })
  Return { entry, author_id: user_id, status: :waiting, history }
}

pub fn Return.accept(edit self, user_id: Str, at: Moment) {
  @history.push(Event { at, user_id, action: :accepted })
  @status = :accepted
}

// Sending back a return that has been accepted is called reopening it.
pub fn Return.send_back(edit self, reason: Reason, user_id: Str, at: Moment) {
  action: Action = if @status is :accepted { :reopened(reason) } else { :sent_back(reason) }
  @history.push(Event { at, user_id, action })
  @status = :sent_back
}

// One that has been sent back counts for nothing, so it never stops a branch's dates being mended.
pub fn Return.fits(self, days_traded: Int) -> Bool {
  @status is :sent_back or (days_traded > 0 and @entry.figures.days_open <= days_traded)
}
