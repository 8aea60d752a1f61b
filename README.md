# Fair Totals

A monthly sales return that compares like with like while branches are still missing.

Branch managers hand in each month's sales and days open, and an area manager accepts them, singly or all at once, or sends them back. The app compares any two months using only the branches that are accepted in both and traded every day of both, with and without the effect of days open. It then bridges to the full totals, with separate amounts for openings, closures and missing returns. Two periods of up to twelve months, such as quarters or the year to date, are compared by pairing their months and adding up the pairs. The bridge and the branches can each be downloaded. The list to chase starts with the largest last accepted sales, and can mail a reminder. NOTES.md has the rules.

## Starting it

It's written in Stet, and its tests and `stet run --watch` need Node 22.15 or later.

    stet build
    ADMIN_EMAIL=you@example.com ADMIN_PASSWORD=… SMTP=log tmp/main

Open http://127.0.0.1:8080 and sign in. Set up the area, invite the managers under People, and add their branches. `SMTP=log` prints each mail, with its link, in place of sending it. Admins give out roles, and can demote or disable each other.

To check a change, run `stet prove --thorough` and `stet test --thorough --scripts`. After changing a saved type, run `stet accept`.

## Limits

- Nobody accepts or reopens a return of a branch that they manage, so such a branch needs another area manager. But an area manager can take themselves off a branch, decide on any of its returns that they weren't the last to hand in, and put themselves back. The history shows the decision, but not the change of managers.
- "Accept all" names each return in one request, which can be up to 2 MB, or about 25,000 returns. A longer list is refused whole. Moving the first month later for a while shortens it.
- Names needn't be unique, and a history shows today's. So whoever may change a name can still make that person's lines read as another's.
- A comparison fails, rather than give a wrong figure, if one of its sums passes 92 quadrillion. Over twelve months that takes some 7,700 branches at the largest sales, or 250 if each made them in one day and was then open all month.
- Calls aren't limited per account, since everyone is invited and can be disabled. Each save is remembered for a day, so a script that's signed in can use some 30 MB more memory a minute.

## What's proved, and what's tested

The proofs run from the saved rows to what the server's queries return. src/facts.stet says what those rows mean, without calling the code that's checked.

| Proved | Only tested |
|-|-|
| A branch trades on each day from its opening to its closing, and has figures for a month just when it traded and its return is accepted. Each month is due from the first up to last month | Which month it is, in the area's time zone |
| An area manager can compare any two equal periods of 1 to 12 months that are due and share no month, and no others. Nobody else can compare. First months are paired, then second months, and so on. Each branch that traded in either month of a pair is in that pair once, with what's saved for each month | The reason that's given for a refusal, and that the address keeps the pick |
| Given a last month and the start of the financial year, which months each shortcut picks | That it's given the right two, and when it's offered |
| Each total is the sum of its period's accepted sales, and counts the returns that it has and lacks. A period whose returns are all missing has no total, not a zero, and every other has one. A period's totals, their counts and the amounts of its parts are the sums of its pairs'. The parts add up to the difference between the totals, and each counts a branch once | The rows and amounts under "Branch by branch", and both downloads |
| In each pair, like for like's sales and count have just the branches that are accepted in both months and traded every day of both. Any other that's accepted in both has its whole change under closures if it closed before the later month's last day, and otherwise under openings. A missing return adds nothing to any of the three, and keeps no other pair out of like for like | Percentages, the share that like for like rests on, the figures per day open, the headline's like-for-like change, and the date that's shown for a part month |
| The list to chase has each branch that owes a return once, with just the months that it owes, and no other branch. Larger last accepted sales come first, and are from the latest accepted month with a day open. A branch with no such month comes last. The same goes for a comparison's missing branches | The order of ties, the managers' names, and reminders: what they say, whom they reach and how often |
| For every mutation: only a branch's managers hand in its figures, once the month has ended. Only an area manager decides on them, or changes the branches or the area. A decision changes neither the figures nor their author, who is whoever last handed them in. Nobody accepts or reopens a return whose author they are, or one of a branch that they manage. Accepted figures can't change unless they're first reopened. There are no sales without a day open | Signing in, invitations and roles. That no two branches share a name |
| For every mutation: a branch manager changes no name, even their own. A change under People changes just that person's name | That area managers and admins can change the names that they may |
| For every mutation: returns aren't deleted, and each change to one adds just one line to its history, which says who did what, with which figures, and when. None is handed in more than 20 times without a decision | That the line has the reason that was typed, and how a history is shown. It goes by accounts, and shows whatever names they have now |
| From an up-to-date screen, a valid decision is taken, and so is a valid return within that limit of 20. It changes that return and no other. A decision is only made on the version that the caller names, and the server sends each version with its own figures | That the page names the version that it showed. That the list to review leaves nothing out, the earlier months that a return is set beside, and which buttons are offered |
| "Accept all" accepts just the returns that it names, at those versions, and says how many. Each was waiting, is from the first month on, and isn't the caller's own or of a branch that they manage. Any such list with no repeats is taken. Each return keeps its figures and gains one line, with the caller and the time, and nothing else in the area changes. That's proved of accepting one too, so comparisons and the list to chase have the same rows to go by either way | That the page names the returns on its list, the counts in its confirmation, and what's a large swing. That a refusal saves nothing, and that nothing is mailed |
| Handing in a return, or changing a branch's dates, never leaves it waiting or accepted with more days than the branch traded. A branch with returns isn't removed | That valid changes to a branch are taken |
| For every query and mutation: a saved return belongs to the branch that it's filed under, and is only read on behalf of an area manager or one of that branch's managers | |
| Another branch's returns and reminders make no difference to the reply or refusal that a branch manager gets from their starting screen, the list of branches, a branch, a return, or handing one in | The same for the other routes, and for visitors. That only area managers learn an email address |

Where the proofs stop:
- They take the word of Stet's store, and of its sign-in for who is calling. Most say nothing of a call that panics, and none of how long a reply takes.
- Three rules are checked on every change, and aren't proved for every mutation: that a return fits its branch's dates, that only an area manager names someone else's new account, and that only an admin renames an area manager or an admin.
- The job that mails reminders reads a branch's returns too. That it tells only that branch's managers, and no figures, is only tested.
- The rules about changes don't cover returns that an earlier release saved. A new release does check their owners, and that they have no sales without a day open, and won't start otherwise.
- Nothing about the page is proved. Its tests read back the figures, lists and charts, and try stale screens, people acting at once, lost replies and restarts.

src/routes.tests plays generated steps on the server and on a plain model, src/period_model.tests does that for comparisons, and src/state.tests breaks each rule on purpose. test/large_year.py, which needs Python 3, compares two years of the largest sales on the built server, and test/large_backlog.py gets the same answer after accepting them all at once.

## Finding your way

- share/periods.stet says what can be compared, share/bridge.stet and share/like_for_like.stet do the sums, and src/absence.stet ranks who is missing.
- src/state.stet has what's saved and its rules, and src/access.stet says who may see and do what. Most other files in src/ export what the screens call.
- Claims sit at the top of the functions that they're about, apart from those on secrecy, in src/privacy.stet. src/proofs/ has lemmas.
- site/src/ is the page, which starts in app.stet.

The page uses Stet's look, data tables, dialogs, menus, comboboxes, toasts and tooltips. The bridge and the rankings aren't data tables, since their order is their meaning and mustn't be sorted away. There are no tabs, so that a bridge is never read without the branches that it's missing. The charts are plain markup, since there's no part for them.

## Putting it online
Stet's pages are experimental, and `stet doc KNOWN.pages` lists their known bugs.

For a hosting service, run `stet release --verify --target x86_64-linux-gnu` and then `stet deploy docker`, which adds a Dockerfile and out/backup. Ship everything in out/, and give it these settings. `stet doc DEPLOY BACKUPS` has the rest.
- HOST=0.0.0.0 serves other machines, and PORT is 8080 by default. HOSTS lists the names that people call it by, separated by commas, such as notes.example.com or a router's nas.lan or nas.fritz.box. The server refuses any other, apart from an address or a local name such as localhost.
- STET_BEHIND_PROXY=https says that a proxy in front of it handles TLS. With no proxy, as on a local network, set it to `none`. Passwords and cookies then travel unencrypted.
- DATA is the folder that it saves in, which has to be on a disk that lasts. After the first start, set DATA_THERE=1, so that it won't start empty if that disk is missing. Back it up with `out/backup --from FOLDER --to NEW_FOLDER`, and never with cp.
- ADMIN_EMAIL and ADMIN_PASSWORD add an admin. Use an address that's yours, since its mail can reset the password. If no admin can sign in, a new address adds another.
- SMTP is the mail relay's HOST:PORT, and SMTP_LOGIN is user:password@HOST if it needs a login. MAIL_FROM is the sender's address, and SITE_URL is where a mail's links lead.
