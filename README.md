# Fair Totals

A monthly sales return that compares like with like while branches are still missing.

Branch managers hand in each month's sales and days open, and an area manager accepts them, singly or all at once, or sends them back. The app compares any two months using only the branches that are accepted in both and traded every day of both, with and without the effect of days open. It then bridges to the full totals, with separate amounts for openings, closures and missing returns. Two periods of up to twelve months, such as quarters or the year to date, are compared by pairing their months and adding up the pairs. The bridge and the branches can each be downloaded. The list to chase starts with the largest last accepted sales, and can mail a reminder. NOTES.md has the rules.

## Starting it

It's written in Stet, and its tests and `stet run --watch` need Node 22.15 or later. Tests that measure the page also need Chromium.

    stet build
    ADMIN_EMAIL=you@example.com ADMIN_PASSWORD=… SMTP=log tmp/main

Open http://127.0.0.1:8080 and sign in. Set up the area, invite the managers under People, and add their branches. `SMTP=log` prints each mail, with its link, in place of sending it. Admins give out roles, and can demote or disable each other.

To check a change, run `stet prove --thorough` and `stet test --thorough --scripts`. After changing a saved type, run `stet accept`.

## Limits

- Nobody accepts or reopens a return of a branch that they manage, or changes its dates once it has a return, so such a branch needs another area manager. But an area manager can take themselves off a branch, change its dates or decide on any of its returns that they weren't the last to hand in, and put themselves back. The history shows a decision, but not a change of dates or managers.
- A card on "Returns to review" takes no press for two seconds after someone else's change has added or moved it. A press that ends later than that goes to whichever card is there, and a card that keeps moving has to be decided from its own page. Your own decisions stop nothing, unless they were made in another tab, or someone else's change arrives with them.
- A return with nothing to be set beside is never marked "Large swing", however large it is. That's when the month before and the same month a year before each have no accepted or waiting return with a day open, as in a branch's first month. Nor is a return that has no day open itself.
- "Accept all" names each return in one request, which can be up to 2 MB, or about 25,000 returns. A longer list is refused whole. Moving the first month later for a while shortens it.
- Names needn't be unique, and a history shows today's. So whoever may change a name can still make that person's lines read as another's.
- A comparison fails, rather than give a wrong figure, if one of its sums passes 92 quadrillion. Over twelve months that takes some 7,700 branches at the largest sales, or 250 if each made them in one day and was then open all month.
- Calls aren't limited per account, since everyone is invited and can be disabled. Each save is remembered for a day, so a script that's signed in can use some 30 MB more memory a minute.

## What's proved, and what's tested

The proofs cover the server, from what's saved to what it replies. **Nothing about the page is proved,** including what it shows, which buttons it offers, and that it asks the server for what was on the screen. Its tests read back the figures, lists, charts and downloads, and try stale screens, cards that move just before a press, people acting at once, lost replies and restarts.

### Comparisons

Proved:
- Every month that has ended is due, from the area's first month on.
- A branch trades on every day from its opening to its closing. It has figures for a month just when it traded then and its return is accepted.
- Only an area manager can compare. They can pick any two periods of the same length, from 1 to 12 months, that are due and don't overlap, and no others.
- The two periods' first months are compared as a *pair*, as are their second, and so on. A pair has each branch that traded in either month, once, with its saved figures.
- A total is the sum of its period's accepted sales, and counts the returns that it has and lacks. If all of them are missing there's no total, not a zero, and otherwise there always is one.
- The parts of the bridge add up to the difference between the totals. Each part counts a branch once.
- A period's totals, counts of returns and parts are the sums of its pairs'.
- In each pair, like for like has just the branches that are accepted in both months and traded every day of both.
- Any other branch that's accepted in both has its whole change under closures, if it closed before the later month's last day, or else under openings.
- A missing return adds nothing to like for like, openings or closures. Its branch can still be like for like in other pairs.
- Each shortcut, such as "Year to date", picks the right months, given the last month and the start of the financial year.

Only tested: which month it is in the area's time zone, the reason given for refusing a comparison, percentages, figures per day open, and the like-for-like change in the headline.

### Who is missing

Proved:
- The list to chase has each branch that owes a return, once, with just the months that it owes. It has no other branch.
- Larger last accepted sales come first. Those are from the branch's latest accepted month with a day open, and a branch with no such month comes last.
- A comparison lists its missing branches by the same rules, and includes returns that are waiting.

Only tested: the order of ties, the managers' names, and reminders (what they say, whom they reach and how often).

### Handing in and deciding

Proved of every change that anyone can make:
- Only a branch's managers hand in its figures, and only once the month has ended. There are no sales without a day open.
- Only an area manager decides on a return, or changes the branches or the area.
- A decision changes neither the figures nor who handed them in. Accepted figures can't change unless they're reopened first.
- Nobody accepts or reopens a return that they were the last to hand in, or one of a branch that they manage at that moment. This goes by account, so it doesn't stop someone who has two.
- Nobody changes the first or last day of a branch that they manage at that moment, once it has any return.
- No return is deleted. Each change adds one line to its history, which says who did what and when, and has any figures that were handed in.
- No return is handed in more than 20 times without a decision.

Proved of handing in, deciding and editing a branch:
- From an up-to-date screen, a valid decision is always taken, and so is a valid return within that limit of 20. Neither changes any other return.
- A decision is refused if the return has changed since the server sent its figures.
- A waiting or accepted return never ends up with more days open than its branch traded. A branch with returns isn't removed.

Proved of reading a return:
- Whatever a branch's dates are, anyone who may see it is shown each of its returns for a month that's due, and can open it, with its figures and what each line of its history did, and when.
- A return is set beside just the month before and the same month a year before, where the branch owed a return. Those have figures just when they're accepted or waiting, and say which. A return outside its branch's dates is set beside nothing.

Only tested: that the list to review is complete, the branch name that comes with a return, the names in a history, that it has the reasons that were typed, that valid changes to a branch are taken, and that no two branches share a name.

### Accept all

Proved:
- It accepts just the returns that the page asks for, and says how many.
- It's taken if they're all waiting, unchanged, from the first month on and the area manager's to accept, with none listed twice. Otherwise it's refused. A very long list never gets this far (see Limits).
- Each return keeps its figures and gains one line, with the area manager and the time, and nothing else in the area changes. Accepting returns one at a time does the same, so comparisons and the list to chase come out alike.

Only tested: the counts in the confirmation, what's a large swing, that a refusal saves nothing, and that nothing is mailed.

### Privacy and names

Proved:
- A return is only read for an area manager or for one of its own branch's managers, apart from the server's own checks and the job that mails reminders.
- Another branch's returns and reminders make no difference to what a branch manager is told on their starting screen, the list of branches, a branch or a return, or when they hand one in.
- A branch manager can't change any name, even their own. "Change name", under People, changes nobody's but the chosen person's.

Only tested: signing in, invitations and roles, that a second invitation changes no role, and that area managers and admins can change the names that they may. So is the rest of privacy: that visitors and other calls get no figures, that only area managers see email addresses, and that a reminder has no figures and goes only to its branch's managers.

### Where the proofs stop

- They trust Stet's store, and its sign-in for who is calling. Most say nothing of a call that crashes, as a comparison does if its sums are too large, and none says how long a reply takes.
- Three rules are checked on every change, and aren't proved of all of them: that a return fits its branch's dates, that only an area manager names someone else's new account, and that only an admin renames an area manager or an admin.
- The rules about changes don't cover returns that an earlier release saved. A new release does check that each is filed under its own branch and has no sales without a day open, and won't start otherwise.

src/routes.tests plays generated steps on the server and on a plain model, src/period_model.tests does that for comparisons, and src/state.tests breaks each rule on purpose. test/large_year.py, which needs Python 3, compares two years of the largest sales on the built server, and test/large_backlog.py gets the same answer after accepting them all at once.

## Finding your way

- share/periods.stet says what can be compared, share/bridge.stet and share/like_for_like.stet do the sums, and src/absence.stet ranks who is missing.
- src/state.stet has what's saved and its rules, and src/access.stet says who may see and do what. Most other files in src/ export what the screens call.
- Claims sit at the top of the functions that they're about, apart from those on secrecy, in src/privacy.stet. src/facts.stet says what the saved rows mean, without calling the code that's checked, and src/proofs/ has lemmas.
- site/src/ is the page, which starts in app.stet. moved_cards.stet stops a press on a card that has just moved, and return_figures.stet says what's a large swing.

The page uses Stet's look, data tables, dialogs, menus, comboboxes, toasts and tooltips. The bridge and the rankings aren't data tables, since their order is their meaning and mustn't be sorted away. There are no tabs, so that a bridge is never read without the branches that it's missing. The charts are plain markup, since there's no part for them.

## Putting it online
Stet's pages are experimental, and `stet doc KNOWN.pages` lists their known bugs.

For a hosting service, run `stet release --verify --target x86_64-linux-gnu` and then `stet deploy docker`, which adds a Dockerfile and out/backup. Ship everything in out/, and give it these settings. `stet doc DEPLOY BACKUPS` has the rest.
- HOST=0.0.0.0 serves other machines, and PORT is 8080 by default. HOSTS lists the names that people call it by, separated by commas, such as notes.example.com or a router's nas.lan or nas.fritz.box. The server refuses any other, apart from an address or a local name such as localhost.
- STET_BEHIND_PROXY=https says that a proxy in front of it handles TLS. With no proxy, as on a local network, set it to `none`. Passwords and cookies then travel unencrypted.
- DATA is the folder that it saves in, which has to be on a disk that lasts. After the first start, set DATA_THERE=1, so that it won't start empty if that disk is missing. Back it up with `out/backup --from FOLDER --to NEW_FOLDER`, and never with cp.
- ADMIN_EMAIL and ADMIN_PASSWORD add an admin. Use an address that's yours, since its mail can reset the password. If no admin can sign in, a new address adds another.
- SMTP is the mail relay's HOST:PORT, and SMTP_LOGIN is user:password@HOST if it needs a login. MAIL_FROM is the sender's address, and SITE_URL is where a mail's links lead.
