// What state_rules.stet asks of each return that changes. `was` is none for a new return, and `now`
// for one that's being deleted.
import ./sales_return { Action, Return, Status }

// Whether the change counts as handing a return in, as opposed to deciding on it.
pub fn is_handing_in(was: Return?, now: Return?) -> Bool {
  now?.status == :waiting or now?.entry != was?.entry or now?.author_id != was?.author_id
}

pub fn is_deciding(now: Return?) -> Bool { now?.status != :waiting }

// The rules against accepting and reopening one's own figures go by the author.
pub fn names_its_author(now: Return?, user_id: Str) -> Bool {
  now?.status != :waiting or now?.author_id == user_id
}

// A decision moves a return that's already there to another status, with the same figures and
// author. This goes for an area manager who also manages the branch, too.
pub fn decision_keeps_figures(was: Return?, now: Return?) -> Bool {
  if not is_deciding(now) { return true }
  was is some(previous)
    and now is some(decided)
    and decided.status != previous.status
    and decided.entry == previous.entry
    and decided.author_id == previous.author_id
}

// All that can happen to an accepted return is that someone other than its author reopens it, with
// its figures as they were.
pub fn respects_acceptance(was: Return?, now: Return?, user_id: Str) -> Bool {
  if was?.status != :accepted { return true }
  was?.author_id != user_id and now?.status == :sent_back and now?.entry == was?.entry
}

// A return is only accepted just as someone else handed it in.
pub fn is_checked_by_another(was: Return?, now: Return?, user_id: Str) -> Bool {
  if now?.status != :accepted { return true }
  was is some(waiting)
    and waiting.status is :waiting
    and waiting.author_id != user_id
    and now?.entry == waiting.entry
}

// Accepting a return puts its figures in the totals, and reopening it takes them out.
pub fn touches_the_totals(was: Return?, now: Return?) -> Bool {
  was?.status == :accepted or now?.status == :accepted
}

pub fn adds_to_history(was: Return?, now: Return?, user_id: Str) -> Bool {
  changed = now else return false
  newest = changed.history.last() else return false
  older = changed.history[..changed.history.size - 1]
  newest.user_id == user_id
    and if was is some(previous) { older == previous.history } else { older.is_empty() }
}

// A branch can't lengthen a history without end: its latest lines have to include a decision.
pub fn waits_for_a_decision(now: Return?) -> Bool {
  changed = now else return false
  from = changed.history.size - 1 - sales_return.max_hand_ins_in_a_row
  from < 0 or changed.history[from..].any(event => event.action is not :handed_in(_))
}

// The history's newest line says what this change did, with which figures, and when.
pub fn tells_what_happened(was: Return?, now: Return?, at: Moment) -> Bool {
  changed = now else return false
  newest = changed.history.last() else return false
  if newest.action is :handed_in(entry) and entry != changed.entry { return false }
  newest.at == at and describes(newest.action, was?.status, changed.status)
}

table describes(action: Action, from: Status?, to: Status) -> Bool {
  :handed_in(_) | _               | :waiting   => true
  :accepted     | some(:waiting)  | :accepted  => true
  :sent_back(_) | some(:waiting)  | :sent_back => true
  :reopened(_)  | some(:accepted) | :sent_back => true
  _             | _               | _          => false
}
