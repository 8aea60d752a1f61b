# Reviews

## 2027-01-08, at 987d50b

**No bug found.** Everything below was tried on the built server, over HTTP or in Chromium.

### What was tried

- **The sums.** 40 random branches over three years, with dates on the edges of months, shut months and returns of every status. In 40 comparisons of 1 to 12 months, the page's totals, parts and growth matched a separate model, and so did the order of the list to chase. Two years of the largest sales came out exact on the page and in the bridge's download.
- **Accept all.** A return arriving or being corrected while the confirmation was open, a screen 375 pixels wide, and a backlog of 8,400, which took 12 s to draw and 4 s to clear. Killing the server while it accepted 3,602 left all or none accepted, and trying again added no second line.
- **Two people at once.** Two managers editing one return, on and off line. A return accepted while its form or its "Send back" dialog was open. A double click on Accept. Two admins demoting each other.
- **Strangers.** A visitor and a branch manager asking for what isn't theirs, a manager taken off a branch with its page open, Back after signing out, and restarts with someone else's address as ADMIN_EMAIL.
- **Odd input.** Amounts typed in British and German styles, names such as `=1+1` and `<b>x</b>`, years 0 and 9999, bad time zones, and a 21st hand-in.
- **Mail.** 211 invitations and reminders, through a relay that refused nine of the reminders. The rest weren't held up.

### For the owner to decide

None of these breaks a written rule, but each could hurt someone. Worst first.

1. **An area manager can accept figures of their own making,** in two ways. README.md's Limits hint at both.
   - Zoe, an area manager, invites a second address of hers under the name "Ann", and adds it to Ash's managers. She hands in £7 from that account, over the real Ann's £1,100, and accepts it from her own. The history reads "Ann handed in" twice, and then "Zoe accepted it". Nobody else is involved.
   - Zoe manages Cedar and hands in £9,999. Ann hands that in again unchanged. Zoe takes herself off the branch and accepts it. No history shows that she left it.
2. **"Large swing" misses some of the largest slips, and so does the confirmation of "Accept all".** Birch had £2,000 waiting for November and £210,000 for December. Elm had £0 accepted for 25 days in November, and £500,000 waiting for December. Neither was marked, and the confirmation said only "5 returns will be accepted." A return is only set beside accepted months with sales, so a backlog gets the least checking.
3. **An area manager can take their own branch out of like for like, with no record.** Zoe, who manages Ash and so can't reopen its returns, changed its first day of trading to 2 November. Its fall of £993 moved from like for like to openings, and like for like went from +£6,006 to +£6,999.
4. **A reminder that bounces looks as if it was sent,** as NOTES.md says. With the relay answering "no such user", the call succeeded, and the branch couldn't be reminded again for 12 hours.
5. **A refusal can point to a return that can't be opened.** With the first month moved to December, changing Damson's first day to 1 December is refused: "Those dates don't fit the return for November 2026. Send it back or reopen it first." That return's page says only "Returns are only collected from December 2026 on." The first month has to be moved back, and nothing says so.

The two limits on size in README.md are as it says, and no real area is likely to meet them. Accepting 28,804 returns was refused whole, with "the request is too large", and 24,000 were taken. With 260 branches that each made the largest sales in one day, a comparison of twelve months failed with "Something went wrong", and the server carried on.
