# Notes

A *return* is one branch's sales and days open for one month. The brief also uses that word for
refusing one, which the app calls *sending it back*. A comparison is of two *periods* of equal
length, from 1 to 12 consecutive months. Their first months are a *pair*, as are their second, and
so on.

## Open questions

There are none.

## Rules that always hold

Who may see and do what:

- A visitor sees nothing. People get an account only by invitation.
- A branch manager sees only the branches that they manage now, and nothing of any other.
- Only a branch's own managers hand in its figures.
- Only an area manager accepts, sends back or reopens a return, compares months or periods, chases
  branches, or changes the branches and the area.
- Nobody, not even an admin, accepts or reopens a return of a branch that they manage now, or one
  that they were the last to hand in. Decisions that are already saved stand.
- Nobody, not even an admin, changes the dates of a branch that they manage, once it has any return.
- An admin is an area manager who can also give out roles.
- An area manager may change a branch manager's name, and an admin anyone's, including their own.
  Nobody else changes a name, even their own.

Returns:

- A branch has at most one return for a month, and only hands it in once that month has ended.
- A return that's waiting or accepted never has more days open than its branch traded that month.
- A branch manager can't change a return once it's accepted.
- Sales can't be negative, and there are none without a day open.
- A decision never changes the figures or their author, and is only made on the ones that the area
  manager saw.
- A press never decides on a return that someone else's change has just moved into its way.
- No return is ever deleted, and its history is only added to. Each line says who did what, with
  which figures, and when.
- Changing a branch's dates never hides a saved return or its history.
- "Accept all" changes nobody's figures, and adds just one line to the history of each return that
  it accepts.
- After "Accept all", comparisons and the list to chase are as if those returns had been accepted
  one at a time.

Comparisons:

- Periods that share a month, or hold one that isn't due, are never compared.
- In each pair, like for like has just the branches that are accepted in both months and, by their
  opening and closing dates, traded every day of both. That goes for its count and its figures per
  day open too.
- A missing return is never treated as zero sales, nor as an opening or a closure. It never keeps
  its branch's other pairs out of like for like.
- A period's totals and parts are the sums of its pairs', to the penny. Percentages come from those
  sums, and a part counts each of its branches once.
- The parts of the bridge add up to the difference between the two totals, to the penny.
- The month in which the financial year starts affects only "Quarter to date" and "Year to date".
- The list to chase puts first the branch with the largest last accepted sales.
- A month with no day open never decides a branch's place on that list.

## Other rules that people will notice

- There is one area to a server, and every area manager sees all of it.
- Inviting someone again before they've joined sends a new link if the role is the same. With any
  other it's refused, nothing changes or is mailed, and the page says which role they have.
- Calls aren't limited per account, since everyone is invited and can be disabled.
- A total holds only accepted returns, with no guess for the rest, and says how many it covers.
- A return is *missing* until it's accepted, so also while it's waiting or sent back.
- A branch owes a return for each month that it traded in, from the area's first month on.
- A month ends at midnight in the area's time zone.
- A branch that was shut all month hands in zero sales and zero days. That's a real zero.
- A period in which no branch traded totals zero. One whose returns are all missing has no total.
- A return can be corrected while it's waiting. Once it has been handed in 20 times in a row, an
  area manager has to send it back before it can be changed again.
- Sending a return back takes a reason.
- An accepted return may be reopened, with a reason. It's then missing until it's accepted again.
- An area manager who manages a branch can hand in its returns, and send back one that's waiting.
- A return is set beside the month before and the same month a year before, if those are accepted or
  waiting and had a day open. The page says when one is waiting. Waiting figures count nowhere else.
- A return is a "Large swing" if its sales per day, rounded to the penny, are more than 30% from
  either's. After 0.00 a day, anything more is one, with no percentage.
- For two seconds after someone else's change has added or moved a card on the list to review, its
  Accept and "Send back" are stopped, and the page says why. Other cards aren't, and nor is a dialog
  that's already open, since it names its return.
- "Accept all" is shown when two or more returns are on the list to review. Once it's confirmed, it
  accepts them, large swings too, and mails nobody. It never reaches before the area's first month.
- It leaves waiting any return that the area manager couldn't accept singly, and its confirmation
  counts those apart. If that's all of them, the button is disabled and the page says why.
- Its confirmation counts a return as a "Large swing" once, if the list marks it so at that moment.
- It accepts just the returns that the confirmation counted, or none. If someone else has changed
  the list since it was shown, the page says so and it can be pressed again. A return that arrives
  too late to be shown stays waiting.
- A branch that's accepted in both months, but opened or closed partway through one, has its whole
  change under closures if it closed before the later month's last day, and otherwise under openings.
  Either can have either sign. Days open don't decide this, so a refit stays like for like.
- A branch that traded only in the later month is an opening, even if it also closed in it.
- The bridge runs from the earlier period to the later, whichever was picked first. One wholly
  missing month doesn't stop a longer period's bridge.
- A choice that's refused stays in the address and the pickers, with the reason. Changing the length
  never moves the last months, even if the periods then overlap.
- The financial year starts in January until that's changed. "Quarter to date" and "Year to date"
  end with the later period's last month, and compare with the same months a year before. A
  shortcut is offered only if all of its months are due.
- The share of the earlier total that like for like rests on is rounded to the nearest whole
  percent, and a half goes up. There's none without like for like, or if that total is zero.
- In the download of the bridge, a part with no branch is 0.00. Without both totals, all five parts
  are empty.
- "Who is missing" starts with the four largest branches. For longer periods, a button shows the
  rest. If a branch lacks more than three months, consecutive ones are named as a range.
- "Last accepted sales" are those of the branch's latest accepted month with at least one day open,
  whenever it was accepted. A branch with no such month is of unknown size, and goes last.
- A branch whose return is only waiting for a decision isn't chased, but a comparison lists it.
- A branch can be reminded once in 12 hours. That mails its managers, even those who are only
  invited, the months that it owes when the mail goes out. A new reminder replaces one that's held
  up. If a mail can't be delivered, only the server's log says so.
- Amounts are entered and shown with two decimals, in any currency.
- People's names needn't be unique, and a history shows today's.
- No two branches share a name. One that has any return can be closed, but not removed.
- A branch's dates can't be changed so as to contradict a waiting or accepted return.
- A save that changes the dates of one's own branch is refused whole, even if it also takes one off
  the branch, or its only returns are sent back or hidden. One that first puts one on it is taken.
- A sent-back return that a branch's dates leave out stays on its page, as "Outside trading dates",
  and can be read. It can't be handed in or decided on, isn't owed, and is in no comparison, chart
  or swing. If the dates cover it again, it's sent back and owed.
- Moving the first month later hides earlier returns without deleting them, and they still count as
  last accepted sales. Changing the currency converts nothing.
