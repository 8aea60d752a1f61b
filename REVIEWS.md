# Reviews

## 2027-01-08, at 987d50b

**No bug found.** Everything below was tried on the built server, over HTTP or in Chromium.

### What was tried

- **The sums.** 40 random branches over three years, with dates on the edges of months, shut months and returns of every status. In 40 comparisons of 1 to 12 months, the page's totals, parts and growth matched a separate model, and so did the order of the list to chase. Two years of the largest sales came out exact on the page and in the bridge's download.
- **Accept all.** A return arriving or being corrected while the confirmation was open, a screen 375 pixels wide, and a backlog of 8,400, which took 12 s to draw and 4 s to clear. Killing the server while it accepted 3,602 left all or none accepted, and trying again added no second line.
- **Two people at once.** Two managers editing one return, on and off line. A return accepted while its form or its "Send back" dialog was open. A double click on Accept. Two admins demoting each other.
- **Strangers.** A visitor and a branch manager asking for what isn't theirs, a manager taken off a branch with its page open, Back after signing out, and restarts with someone else's address as ADMIN_EMAIL.
- **Odd input.** Amounts typed in British and German styles, names such as `=1+1` and `<b>x</b>`, years 0 and 9999, bad time zones, and a 21st hand-in.
- **Mail.** 211 invitations and reminders, through a relay that refused nine of the reminders. The rest weren't held up.

### For the owner to decide

None of these breaks a written rule, but each could hurt someone. Worst first.

1. **An area manager can accept figures of their own making,** in two ways. README.md's Limits hint at both.
   - Zoe, an area manager, invites a second address of hers under the name "Ann", and adds it to Ash's managers. She hands in £7 from that account, over the real Ann's £1,100, and accepts it from her own. The history reads "Ann handed in" twice, and then "Zoe accepted it". Nobody else is involved.
   - Zoe manages Cedar and hands in £9,999. Ann hands that in again unchanged. Zoe takes herself off the branch and accepts it. No history shows that she left it.
2. **"Large swing" misses some of the largest slips, and so does the confirmation of "Accept all".** Birch had £2,000 waiting for November and £210,000 for December. Elm had £0 accepted for 25 days in November, and £500,000 waiting for December. Neither was marked, and the confirmation said only "5 returns will be accepted." A return is only set beside accepted months with sales, so a backlog gets the least checking.
3. **An area manager can take their own branch out of like for like, with no record.** Zoe, who manages Ash and so can't reopen its returns, changed its first day of trading to 2 November. Its fall of £993 moved from like for like to openings, and like for like went from +£6,006 to +£6,999.
4. **A reminder that bounces looks as if it was sent,** as NOTES.md says. With the relay answering "no such user", the call succeeded, and the branch couldn't be reminded again for 12 hours.
5. **A refusal can point to a return that can't be opened.** With the first month moved to December, changing Damson's first day to 1 December is refused: "Those dates don't fit the return for November 2026. Send it back or reopen it first." That return's page says only "Returns are only collected from December 2026 on." The first month has to be moved back, and nothing says so.

The two limits on size in README.md are as it says, and no real area is likely to meet them. Accepting 28,804 returns was refused whole, with "the request is too large", and 24,000 were taken. With 260 branches that each made the largest sales in one day, a comparison of twelve months failed with "Something went wrong", and the server carried on.

## 2027-01-08, at 0bba8ff

**One bug found.** This review looked where the one above didn't. It used the built server, over HTTP and in Chromium, apart from the end of a month, which was a scene.

### The bug

**Pressing Accept can accept another branch's return, which the area manager hasn't read.**

- **Input.** Ash, Birch and Cedar each have £1,000 accepted for November. Birch and Cedar have £1,100 waiting for December. In a window 1,280 pixels wide, Zoe reads Birch's card in "Returns to review", moves the mouse some 150 pixels to its Accept button, and clicks. While the mouse is on its way, Ann hands in £110,000 for Ash's December.
- **Right answer.** Birch is accepted, or nothing is and the page says why. Ash stays waiting, since NOTES.md says that a decision is only made on the figures that the area manager saw.
- **What it did.** Ash's card took Birch's place, and Ash's £110,000 was accepted, though it's a large swing. Birch stayed waiting. The only sign was the usual message, "Accepted Ash, December 2026." That happened in all six tries where Ash's return arrived 0.25 to 0.46 s before the click. Likewise, when another area manager accepted Birch in that moment, the click accepted Cedar.

The window is short, but the start of a month is when returns arrive as the list is being read. The page did stop the click, with "That changed just as you pressed it", if the pointer was already on the button or almost there. No tap in an emulated phone went wrong within half a second of the change.

### What else was tried

- **A month ending** with the list to chase, a comparison and a branch open. All three followed with no reload.
- **Moving about with something typed.** Back, Forward and reloads between two returns or branches, with a form or a dialog open. Nothing reached the wrong record.
- **An open "Accept all" confirmation,** while the session ended, the server restarted, the page was offline or the list shrank to one. It accepted nothing that it hadn't counted.
- **Accounts.** Odd and repeated addresses, old and used links, demoting or disabling someone with their page open, another person signing in there, reusing someone's idempotency key, and calls from another site.
- **Forms and tables.** Half-typed and impossible dates, two people changing a branch's managers, amounts in seven locales, and sorting and downloading branches with odd names.
- **Saved data.** Upgrading from a57b561 with a reminder held up and 30 hand-ins in a row. A second server on the same folder was refused, and so was a journal that was cut short, damaged or missing.
- **Load.** 200 branches over five years, with 1,000 returns waiting, 24 pages open and 200 more returns arriving. The list to review drew in about a second, and one Accept took 0.3 s.

Not tried: a real phone, and backups. This toolchain lacks the extra tools, so `stet deploy docker` didn't write out/backup.

### For the owner to decide

None of these breaks a written rule. Worst first.

1. **Sales that were accepted can be made to vanish, along with their history.** Birch had £5,000 accepted for December. An area manager reopened it, and then gave Birch a last day of 30 November. December went from £6,000 to £1,000, with "Both totals are complete", and the £5,000 showed as a closure. The return is still saved, but Birch's page doesn't list it, and its own page says only "Birch wasn't trading in December 2026."
2. **Reopening can't be taken back.** Birch's only manager had left and been disabled when its December was reopened by mistake. Accepting it again is refused until it's handed in again. An area manager who does that can't accept it, so it takes a second account. The list to chase still says "Managed by Bo", with no sign that he can't sign in until Remind is pressed.
3. **Changing the currency relabels the history.** NOTES.md says that it converts nothing. After a change from GBP to EUR, a locked return's history reads "Ann handed in €1,000.00", though she handed in pounds, and nothing records the change.
4. **Inviting someone again can demote them.** Max was invited as an area manager. The admin sent him a new link by typing his name and address again, and left the role at the form's default. He became a branch manager, and the page said only "The invitation is on its way."
