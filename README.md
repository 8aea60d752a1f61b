# Fair Totals

Fair Totals collects monthly sales from the branches of a business, and compares months fairly while some branches are still late. If one branch hasn't reported, a plain total makes it look as if sales have fallen. This web app keeps what really changed apart from what isn't known yet.

A *return* is one branch's sales and days open for one month. It's *due* once that month has ended. A branch manager hands it in, and it waits for an area manager, who accepts it or *sends it back* to be corrected. The app marks it "Large swing" if it's far from the branch's earlier months. Until it's accepted, it's *missing*, and it's never treated as zero sales. A comparison of two months then gives two answers:

- ***Like for like*** is the change in sales at just the branches that can be compared fairly. Those have an accepted return for both months, and traded every day of both. It's shown with and without the effect of being open for more or fewer days.
- ***The bridge*** explains the whole difference between the two months' totals. It starts at the earlier total, and adds five *parts* to reach the later one: like for like, openings, closures, and each month's missing returns.

Two *periods* of up to twelve months, such as quarters, can be compared too. Their first months make a *pair*, as do their second, and so on, and the pairs are added up. A comparison can be downloaded as CSV. The *list to chase* shows the branches that owe a return, starting with the largest last accepted sales, and can mail them a reminder. NOTES.md has the finer rules.

## A first comparison

You need the Stet toolchain. From the project's folder, build the server and start it:

    stet build
    ADMIN_EMAIL=admin@example.com ADMIN_PASSWORD=a-password SMTP=log tmp/main

That adds an admin, who is an area manager who can also give out roles. The server saves in the folder data/, and prints each mail in place of sending it. Nobody may accept their own figures, so you'll play two people.

1. Open http://127.0.0.1:8080, and sign in as `admin@example.com` with the password `a-password`.
2. Choose November 2026 as the first month to collect. Enter the currency `GBP`, type `London` and pick Europe/London as the time zone, and press Save.
3. Under People, invite `Ann` at `ann@example.com`. The server prints a link that starts with `http://127.0.0.1:8080/reset#`.
4. Open that link in a private window, set the password `anns-password`, and sign in there as `ann@example.com`.
5. As the admin, go to Branches and add `Ash` and `Birch`. Give each 1 January 2020 as its first day of trading, and Ann as its manager.
6. As Ann, open a branch, press "Fill in" beside a month, and hand it in. Do that for these three returns, each with 25 days open. "Fair Totals", at the top, leads back to her branches.

   | Branch | November 2026 | December 2026 |
   |-|-|-|
   | Ash | 1000 | 1100 |
   | Birch | 2000 | (leave it out) |

7. As the admin, go to Review, press "Accept all", and confirm.
8. Open http://127.0.0.1:8080/compare?base=2026-11&month=2026-12.

The total has dropped from £3,000.00 to £1,100.00, but the page says that like for like is **+10.0%**, and that December has only 1 of 2 branches accepted. The bridge shows why:

| From one total to the other | Amount |
|-|-:|
| November 2026 accepted | £3,000.00 |
| Like for like | +£100.00 |
| Openings | — |
| Closures | — |
| Missing in Nov 2026 | — |
| Missing in Dec 2026 | −£2,000.00 |
| December 2026 accepted | £1,100.00 |

Beside it, "Who is missing" names Birch, whose last accepted sales were £2,000.00. Stop the server with Ctrl-C, and delete data/ before you use it for real figures.

## Limits

- Nobody accepts or reopens a return of a branch that they manage, or changes its dates once it has a return, so such a branch needs another area manager. But an area manager can take themselves off a branch, change its dates or decide on any of its returns that they weren't the last to hand in, and put themselves back. The history shows a decision, but not a change of dates or managers.
- A card on "Returns to review" takes no press for two seconds after someone else's change has added or moved it. A press that ends later than that goes to whichever card is there, and a card that keeps moving has to be decided from its own page. A "Send back" dialog that's already open isn't stopped, since it names its return. Your own decisions stop nothing, unless they were made in another tab, or someone else's change arrives with them.
- A return with nothing to be set beside is never marked "Large swing", however large it is. That's when the month before and the same month a year before each have no accepted or waiting return with a day open, as in a branch's first month. Nor is a return that has no day open itself.
- "Accept all" names each return in one request, which can be up to 2 MB, or about 25,000 returns. A longer list is refused whole. Moving the first month later for a while shortens it.
- Reopening an accepted return can't be undone. The branch has to hand it in again before it can be accepted again.
- A change to a branch's dates can be refused because of a return that the area's first month hides. Move the first month back to reach that return.
- A reminder that bounces looks as if it was sent, and blocks another for 12 hours. Only the server's log says that it failed.
- The list to chase names a branch's managers even if they've been disabled.
- Changing the currency converts nothing. It relabels every amount, including those in histories.
- Moving the time zone west on the 1st can leave a month that hasn't ended there on the list to review, where it can be accepted.
- People's names needn't be unique, and a history shows today's. So whoever may change a name can still make that person's lines read as another's.
- A comparison fails, rather than give a wrong figure, if one of its sums passes 92 quadrillion. Over twelve months that takes some 7,700 branches at the largest sales, or 250 if each made them in one day and was then open all month.
- Calls aren't limited per account, since everyone is invited and can be disabled. Each save is remembered for a day, so a script that's signed in can use some 30 MB more memory a minute.

## What's proved, and what's only tested

The proofs cover the server, from what's saved to what it replies. **Nothing about the page is proved,** including what it shows, which buttons it offers, and that it asks the server for what was on the screen. Its tests read back the figures, lists, charts and downloads, and try stale screens, moving cards, people acting at once, lost replies and restarts.

**Comparisons.** It's proved that an area manager, and nobody else, can compare any two periods of equal length, up to twelve months, that are due and don't overlap. Each total is the sum of the accepted sales, and a period whose returns are all missing has no total. The parts of the bridge add up to the difference between the totals, and a period's totals and parts are the sums of its pairs'. Like for like has just the branches described above, and a missing return adds nothing to it, to openings or to closures. Each shortcut, such as "Year to date", picks the right months. The percentages, the figures per day open, the like-for-like change in the headline, the reason given for refusing a comparison, and which month it is in the area's time zone are only tested.

**Who is missing.** It's proved that the list to chase has just the branches that owe a return, once each, with just the months that they owe, and the largest last accepted sales first. A comparison lists its missing branches in the same way, and includes returns that are waiting. The order of ties, the managers' names and reminders are only tested.

**Handing in and deciding.** These are proved of every change that anyone can make:

- Only a branch's managers hand in its figures, once the month has ended, and at most 20 times without a decision. There are no sales without a day open.
- Only an area manager decides on a return, or changes the branches or the area. A decision changes neither the figures nor their author, and accepted figures can't change unless they're reopened.
- Nobody accepts or reopens a return that they were the last to hand in, or one of a branch that they manage at that moment. Nor do they change that branch's dates once it has a return. This goes by account, so it doesn't stop someone who has two.
- No return is deleted, and each change adds one line to its history, which says who did what and when.

It's also proved that a valid decision from an up-to-date screen is taken, as is a valid return within that limit of 20, that neither changes any other return, and that a decision on a return that has since changed is refused. "Accept all" accepts just the returns that the page asks for, as accepting them one at a time would, or else it's refused. Editing a branch never leaves a waiting or accepted return with more days open than it traded, and a branch with returns isn't removed. Whatever a branch's dates are, those who may see it can list and open each of its returns that's due. Which earlier months a return is set beside is proved too.

It's only tested that the list to review is complete, that the names and reasons that come with a return are right, that valid changes to a branch are taken, and that no two branches share a name. So is what counts as a "Large swing", and that "Accept all" counts rightly in its confirmation, mails nobody, and saves nothing when it's refused.

**Privacy and names.** It's proved that a return is only read for an area manager or its own branch's managers, apart from the server's own checks and the job that mails reminders. Another branch's returns and reminders make no difference to what a branch manager is told on their starting screen, the list of branches, a branch or a return, or when they hand one in. A branch manager can't change any name, and "Change name", under People, changes only the chosen person's. Signing in, invitations, roles and the rest of privacy are only tested, such as that visitors get no figures and that only area managers see email addresses.

**Where the proofs stop.** They trust Stet's store, and its sign-in for who is calling. Most say nothing of a call that crashes, and none says how long a reply takes. Three rules are checked on every change, but aren't proved of all of them: that a return fits its branch's dates, that only an area manager names someone else's new account, and that only an admin renames an area manager or an admin. The rules about changes don't cover returns that an earlier release saved. A new release does check that each is filed under its own branch and has no sales without a day open, and won't start otherwise.

## Working on it

To check a change, run `stet prove --thorough` and `stet test --thorough --scripts`. The tests and `stet run --watch` need Node 22.15 or later, and some tests also need Chromium or Python 3. After changing a saved type, run `stet accept`.

- The sums are in share/bridge.stet and share/like_for_like.stet. share/periods.stet says what can be compared, and src/absence.stet ranks who is missing.
- src/state.stet has what's saved, src/state_rules.stet has its rules, and src/access.stet says who may see and do what. Most other files in src/ export what the screens call.
- Claims sit at the top of the functions that they're about, apart from those on secrecy, which are in src/privacy.stet. src/facts.stet says what the saved rows mean, and src/proofs/ has lemmas.
- The page is in site/src/, and starts in app.stet.
- The tests' areas and helpers are in src/testing/. src/routes.tests and src/period_model.tests compare the server with plain models, src/state.tests breaks each rule on purpose, and src/readme.tests follows the example above. The scripts in test/ run two years of the largest sales through the built server.

The page uses Stet's look, data tables, dialogs, menus, comboboxes, toasts and tooltips. The bridge and the rankings aren't data tables, since their order is their meaning and mustn't be sorted away. There are no tabs, so that a bridge is never read without the branches that it's missing. The charts are plain markup, since there's no part for them.

## Putting it online

Stet's pages are experimental, and `stet doc KNOWN.pages` lists their known bugs.

For a hosting service, run `stet release --verify --target x86_64-linux-gnu` and then `stet deploy docker`, which adds a Dockerfile and out/backup. Ship everything in out/, and give it these settings. `stet doc DEPLOY BACKUPS` has the rest.
- HOST=0.0.0.0 serves other machines, and PORT is 8080 by default. HOSTS lists the names that people call it by, separated by commas, such as notes.example.com or a router's nas.lan or nas.fritz.box. The server refuses any other, apart from an address or a local name such as localhost.
- STET_BEHIND_PROXY=https says that a proxy in front of it handles TLS. With no proxy, as on a local network, set it to `none`. Passwords and cookies then travel unencrypted.
- DATA is the folder that it saves in, which has to be on a disk that lasts. After the first start, set DATA_THERE=1, so that it won't start empty if that disk is missing. Back it up with `out/backup --from FOLDER --to NEW_FOLDER`, and never with cp.
- ADMIN_EMAIL and ADMIN_PASSWORD add an admin. Use an address that's yours, since its mail can reset the password. If no admin can sign in, a new address adds another.
- SMTP is the mail relay's HOST:PORT, and SMTP_LOGIN is user:password@HOST if it needs a login. MAIL_FROM is the sender's address, and SITE_URL is where a mail's links lead.
