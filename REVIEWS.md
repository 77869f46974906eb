# Reviews

## January 9, 2027, at 8960e48
One small bug, in the table's layout. I found no wrong figure, lost data, leak or panic.

### What I tried
- **The figures.** 24 projects with random forecasts and baselines, including several forecasts in a day and gaps of 27, 28 and 29 days. On eight days, the table in Chromium matched a separate model for the standing, both paces and both finishes.
- **The built server.** A visitor, another lead and an executive adding a forecast, a repeated request, forecasts and answers sent at once, dates and numbers at their limits, and a kill and restart. With 1,000 projects, 10,000 forecasts and 5,000 questions, the lists came back within 0.1 s.
- **The page.** Pictures from 320 to 1,280 pixels, five browser languages, odd addresses, a screen left open for three days, and reloading or changing forecast with text half typed. A lead's open screen received nothing when another lead started a project.
- **People and mail.** Inviting over an existing account or a higher role's invitation, a disabled person's link, and project names with control characters.

### Bug
1. **The heading "At the recent pace" is cut off when the table is short of room.**
   - Input: the ticket's case 8, with a lead named "Johansson-Montgomery, Annika Maria", and a second project with one forecast. Open the overview's table in Chromium, 1,280 pixels wide. With a lead named "Annika Johansson" and a Baseline column, it happens at 1,000 and 1,100 pixels, but not at 1,180.
   - Right answer: the whole heading can be read, as the others can.
   - What it did: the heading takes three lines in a row that fits two. The top of "At the" is cut off, and the rule under the headings runs through "pace".

### For the owner to decide
I saw each of these. They follow the rules as written, but could hurt or mislead someone. Dates are in 2027 unless a year is given.
1. **An executive can forecast under what looks like a lead's name.** Eve invites her own second address as "Ann" with a zero-width space in it, and hands Ann's project to that account. There she forecasts and asks for a baseline, and then she agrees to it as Eve and hands the project back. The log shows both forecasts as by "Ann". The only sign is "Handed over from Ann to Ann" in the record. README.md allows names that look alike.
2. **A typing slip that's corrected a day late can mean "Getting no closer" for months.** Ann types Mar 30 for Sep 30 on Mar 1, corrects it on Mar 2, and has that agreed as the baseline. The date never moves again. On Aug 31 it's still "Getting no closer", with "No projected finish" at its recent pace of 0.0 days. Her forecast of Sep 2 makes it "Holding". NOTES.md's open question is about the same rule.
3. **A slip on the day of an agreed baseline isn't counted as slipping.** Ann promises Jun 30 on Mar 1, and Jul 7 on May 31, which is agreed that day. Later that day she promises Sep 7. With no further forecast it's still "Too early to tell" on Aug 31, and counts only as overdue, though it's 62 days past its baseline.
4. **The recent pace's day has no year.** Ann promises Sep 30, 2028 on Mar 1 and May 3, and then Dec 29, 2028 on Jun 5, 2028. The table says "+1.6 days since May 3" beside a last forecast of Jun 5, 2028. That reads as the last 33 days, but it's the last 399.
5. **The table makes "No closer lately" hard to find.** In the ticket's case 6, sorting by "At the recent pace" with the latest first puts that project after all those with a day, though it's the worst. Searching for "No closer lately" finds nothing. Sorting by "Recent pace" does put it first.
6. **One forecast under a wrong clock blocks a project until that day comes.** With the server's clock a year ahead, Ann adds a forecast. Once the clock is right, her forecasts and her delivery are refused, and nobody can remove the bad one.
