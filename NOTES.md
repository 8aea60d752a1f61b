# Notes

README.md explains the terms, and its Limits have more of the rules.

## Open questions

There are none.

## Rules that always hold

Who may see and do what:

- A visitor sees nothing. People get an account only by invitation.
- A branch manager sees only the branches that they manage now, and nothing of any other.
- Only a branch's own managers hand in its figures.
- Only an area manager accepts, sends back or reopens a return, compares months or periods, chases
  branches, or changes the branches and the area. Only an admin gives out roles.
- Nobody, not even an admin, accepts or reopens a return of a branch that they manage now, or one
  that they were the last to hand in.
- Nobody, not even an admin, changes the dates of a branch that they already manage, once it has any
  return, even one that's sent back or hidden. Such a save is refused whole, even if it also takes
  them off the branch. One that first puts them on it is taken.
- An area manager may change a branch manager's name, and an admin anyone's, including their own.
  Nobody else changes a name, even their own.

Returns:

- A branch has at most one return for a month, and only hands it in once that month has ended.
- Sales can't be negative, and there are none without a day open.
- A branch's dates never contradict a waiting or accepted return, in its month or its days open, and
  never hide any return or its history. A sent-back one that they leave out stays on the branch's
  pages, as "Outside trading dates". It can't be handed in or decided on, isn't owed, and is in no
  comparison, chart or swing. If the dates cover it again, it's sent back and owed.
- A branch manager can't change a return once it's accepted.
- A decision never changes the figures or their author, and is only made on the ones that the area
  manager saw. A press never decides on a return that someone else's change has just moved into its
  way. The page says why it was stopped, and cards that haven't moved still work.
- No return is ever deleted, and its history is only added to. Each line says who did what, with
  which figures, and when.
- "Accept all" accepts just the returns that its confirmation counted, or none, and does just what
  accepting them one at a time would. It mails nobody, and never reaches before the first month.

Comparisons:

- Periods that share a month, or hold one that isn't due, are never compared.
- In each pair, like for like has just the branches that are accepted in both months and, by their
  opening and closing dates, traded every day of both. That goes for its count and its figures per
  day open too. Days open don't decide it, so a branch that shuts for a refit stays like for like.
- A missing return is never treated as zero sales, nor as an opening or a closure. It never keeps
  its branch's other pairs out of like for like.
- A period's totals and parts are the sums of its pairs', to the penny. Percentages come from those
  sums, and a part counts each of its branches once.
- The parts of the bridge add up to the difference between the two totals, to the penny.
- The month in which the financial year starts affects only "Quarter to date" and "Year to date".
- The list to chase puts first the branch with the largest last accepted sales. Those are from its
  latest accepted month with a day open, whenever it was accepted, and even if it's before the first
  month. A branch with no such month is of unknown size, and goes last.

## Other rules that people will notice

The area, its people and its branches:

- There is one area to a server, and every area manager sees all of it.
- A month ends at midnight in the area's time zone. It's then due, from the area's first month on,
  and each branch that traded in it owes a return.
- Moving the first month later hides earlier returns without deleting them.
- Amounts are entered and shown with two decimals, in any currency.
- Inviting someone again before they've joined sends a new link if the role is the same. With any
  other it's refused, nothing changes or is mailed, and the page says which role they have.
- Admins can demote or disable each other.
- A branch that has any return can be closed, but not removed.

Handing in and deciding:

- A branch that was shut all month hands in zero sales and zero days. That's a real zero.
- A return can be corrected while it's waiting. After 20 hand-ins in a row, an area manager has to
  send it back before it can be changed again.
- Sending a return back takes a reason, and so does reopening one, which makes it missing again.
- An area manager who manages a branch can hand in its returns, and send back one that's waiting.
- A return is set beside the month before and the same month a year before, if those are accepted or
  waiting and had a day open. The page says when one is waiting. Waiting figures count nowhere else.
- A return is a "Large swing" if its sales per day, rounded to the penny, are more than 30% from
  either's. After 0.00 a day, anything more is one, with no percentage.
- "Accept all" is shown when two or more returns are on the list to review, and accepts large swings
  too. Its confirmation counts each return that the list marks as one, and counts apart those that
  the area manager couldn't accept singly, which stay waiting. If that's all of them, the button is
  disabled and the page says why. If someone else has changed the list since it was shown, the page
  says so and it can be pressed again. A return that arrives too late to be shown stays waiting.

Comparing:

- A total says how many returns it covers. A period in which no branch traded totals zero.
- A branch that's accepted in both months, but opened or closed partway through one, has its whole
  change under closures if it closed before the later month's last day, and otherwise under
  openings. Either can have either sign. One that traded only in the later month is an opening, even
  if it also closed in it.
- The bridge runs from the earlier period to the later, whichever was picked first. One wholly
  missing month doesn't stop a longer period's bridge.
- A choice that's refused stays in the address and the pickers, with the reason. Changing the length
  never moves the last months, even if the periods then overlap.
- The financial year starts in January until that's changed. "Quarter to date" and "Year to date"
  end with the later period's last month, and compare with the same months a year before. A
  shortcut is offered only if all of its months are due.
- The share of the earlier total that like for like rests on is rounded to the nearest whole
  percent, and a half goes up. There's none without like for like, or if that total is zero.
- In the download of the bridge, a part with no branch is 0.00. Without both totals, all five parts
  are empty.
- "Who is missing" starts with the four largest branches. For longer periods, a button shows the
  rest. If a branch lacks more than three months, consecutive ones are named as a range.

Chasing:

- A branch whose return is only waiting for a decision isn't chased.
- A branch can be reminded once in 12 hours. That mails its managers who aren't disabled, even those
  who are only invited, the months that it owes when the mail goes out. A new reminder replaces one
  that's held up.
