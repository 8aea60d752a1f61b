# Fair Totals

A monthly sales return that compares like with like while branches are still missing.

Branch managers hand in each month's sales and days open, and an area manager accepts them or sends them back. The app compares any two months using only the branches accepted in both, with and without the effect of days open. It then bridges to the full totals, with separate amounts for openings, closures and missing returns. The list to chase starts with the largest last accepted sales, and can mail a reminder. NOTES.md has the rules and the open questions.

## Starting it

It's written in Stet, and its tests and `stet run --watch` need Node 22.15 or later.

    stet build
    ADMIN_EMAIL=you@example.com ADMIN_PASSWORD=… SMTP=log tmp/main

Open http://127.0.0.1:8080 and sign in. Set up the area, invite the managers under People, and add their branches. `SMTP=log` prints each mail, with its link, in place of sending it. Admins give out roles, and can demote or disable each other.

To check a change, run `stet prove --thorough` and `stet test --thorough --scripts`. After changing a saved type, run `stet accept`.

## What's proved, and what's tested

| Proved | Only tested |
|-|-|
| The parts of the bridge add up to the difference between the totals. Each total is the sum of the accepted sales, and a month with none has no total, not a zero | Giving the bridge the right branches and months, and the counts of branches |
| Like for like has just the branches accepted in both months. A branch with a missing return adds nothing to it, or to openings or closures | Percentages, and the effect of days open |
| A branch has figures for a month just when it traded and its return is accepted | Working out from its dates whether it traded |
| Ranking puts larger last accepted sales first, and drops nobody. Those sales are from the latest accepted month | Picking the branches to rank, and reminders |
| For every mutation: only a branch's managers hand in its figures, and only an area manager decides on them or changes the branches. Accepted figures can't change unless they're first reopened. Nobody accepts or reopens their own. Returns aren't deleted, and their history only grows | That what's allowed does succeed, and that a decision is on the figures that were shown |
| A query or mutation can only read a saved return on behalf of an area manager or a manager of its branch | That no reply hints at another branch's returns, as by a count or a refusal |

That a month has ended, and that a return fits its branch's dates, are checked on every change. Nothing about the page is proved. Its tests read back the figures, lists and charts, and try stale screens, people acting at once, lost replies and restarts.

## Finding your way

- share/bridge.stet and share/like_for_like.stet do the sums, and src/absence.stet ranks who is missing.
- src/state.stet has what's saved and its rules, and src/access.stet says who may see and do what. Most other files in src/ export what the screens call.
- site/src/ is the page, which starts in app.stet.

The page uses Stet's look, data tables, dialogs, menus, comboboxes, toasts and tooltips. The bridge and the rankings aren't data tables, since their order is their meaning and mustn't be sorted away. There are no tabs, so that a bridge is never read without the branches that it's missing. The charts are plain markup, since there's no part for them.

## Putting it online
Stet's pages are experimental, and `stet doc KNOWN.pages` lists their known bugs.

For a hosting service, run `stet release --verify --target x86_64-linux-gnu` and then `stet deploy docker`, which adds a Dockerfile and out/backup. Ship everything in out/, and give it these settings. `stet doc DEPLOY BACKUPS` has the rest.
- HOST=0.0.0.0 serves other machines, and PORT is 8080 by default. HOSTS lists the names that people call it by, separated by commas, such as notes.example.com or a router's nas.lan or nas.fritz.box. The server refuses any other, apart from an address or a local name such as localhost.
- STET_BEHIND_PROXY=https says that a proxy in front of it handles TLS. With no proxy, as on a local network, set it to `none`. Passwords and cookies then travel unencrypted.
- DATA is the folder that it saves in, which has to be on a disk that lasts. After the first start, set DATA_THERE=1, so that it won't start empty if that disk is missing. Back it up with `out/backup --from FOLDER --to NEW_FOLDER`, and never with cp.
- ADMIN_EMAIL and ADMIN_PASSWORD add an admin. Use an address that's yours, since its mail can reset the password. If no admin can sign in, a new address adds another.
- SMTP is the mail relay's HOST:PORT, and SMTP_LOGIN is user:password@HOST if it needs a login. MAIL_FROM is the sender's address, and SITE_URL is where a mail's links lead.
