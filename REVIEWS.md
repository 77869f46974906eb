# Reviews

## January 9, 2027, at 8960e48
One small bug, in the table's layout. I found no wrong figure, lost data, leak or panic.

### What I tried
- **The figures.** 24 projects with random forecasts and baselines, including several forecasts in a day and gaps of 27, 28 and 29 days. On eight days, the table in Chromium matched a separate model for the standing, both paces and both finishes.
- **The built server.** A visitor, another lead and an executive adding a forecast, a repeated request, forecasts and answers sent at once, dates and numbers at their limits, and a kill and restart. With 1,000 projects, 10,000 forecasts and 5,000 questions, the lists came back within 0.1 s.
- **The page.** Pictures from 320 to 1,280 pixels, five browser languages, odd addresses, a screen left open for three days, and reloading or changing forecast with text half typed. A lead's open screen received nothing when another lead started a project.
- **People and mail.** Inviting over an existing account or a higher role's invitation, a disabled person's link, and project names with control characters.

### Bug
1. **The heading "At the recent pace" is cut off when the table is short of room.**
   - Input: the ticket's case 8, with a lead named "Johansson-Montgomery, Annika Maria", and a second project with one forecast. Open the overview's table in Chromium, 1,280 pixels wide. With a lead named "Annika Johansson" and a Baseline column, it happens at 1,000 and 1,100 pixels, but not at 1,180.
   - Right answer: the whole heading can be read, as the others can.
   - What it did: the heading takes three lines in a row that fits two. The top of "At the" is cut off, and the rule under the headings runs through "pace".

### For the owner to decide
I saw each of these. They follow the rules as written, but could hurt or mislead someone. Dates are in 2027 unless a year is given.
1. **An executive can forecast under what looks like a lead's name.** Eve invites her own second address as "Ann" with a zero-width space in it, and hands Ann's project to that account. There she forecasts and asks for a baseline, and then she agrees to it as Eve and hands the project back. The log shows both forecasts as by "Ann". The only sign is "Handed over from Ann to Ann" in the record. README.md allows names that look alike.
2. **A typing slip that's corrected a day late can mean "Getting no closer" for months.** Ann types Mar 30 for Sep 30 on Mar 1, corrects it on Mar 2, and has that agreed as the baseline. The date never moves again. On Aug 31 it's still "Getting no closer", with "No projected finish" at its recent pace of 0.0 days. Her forecast of Sep 2 makes it "Holding". NOTES.md's open question is about the same rule.
3. **A slip on the day of an agreed baseline isn't counted as slipping.** Ann promises Jun 30 on Mar 1, and Jul 7 on May 31, which is agreed that day. Later that day she promises Sep 7. With no further forecast it's still "Too early to tell" on Aug 31, and counts only as overdue, though it's 62 days past its baseline.
4. **The recent pace's day has no year.** Ann promises Sep 30, 2028 on Mar 1 and May 3, and then Dec 29, 2028 on Jun 5, 2028. The table says "+1.6 days since May 3" beside a last forecast of Jun 5, 2028. That reads as the last 33 days, but it's the last 399.
5. **The table makes "No closer lately" hard to find.** In the ticket's case 6, sorting by "At the recent pace" with the latest first puts that project after all those with a day, though it's the worst. Searching for "No closer lately" finds nothing. Sorting by "Recent pace" does put it first.
6. **One forecast under a wrong clock blocks a project until that day comes.** With the server's clock a year ahead, Ann adds a forecast. Once the clock is right, her forecasts and her delivery are refused, and nobody can remove the bad one.

## January 9, 2027, a second review, at d0f20ee
Two small bugs, both in how the page looks. I found no wrong figure, lost data, leak or panic. This looks where the review above didn't, and doesn't repeat its findings. Dates are in 2027.

### What I tried
- **Forms, with real keys in Chromium.** A date typed a digit at a time, February 30, years of two and five digits, and markup in a name and a reason. Escape, a click outside, and a forecast made with an answer half typed each gave the text back in a notice. Back closed the question about canceling, and canceled nothing.
- **A reply that's lost for two minutes.** One more press didn't save a new project or a forecast twice, and the page said that the first try was saved.
- **Accounts that change under an open screen.** A demotion and a promotion, a session that ends under the forecast form, and then the same lead or another signing in. Two admins demoted each other at once, 40 times, and one was always left.
- **Days and mail.** Midnight and the week's reminder in Kathmandu, on Kiritimati, and in Cairo on the night that its clocks skip midnight. A mail relay that's down for a day, and odd addresses.
- **Starting the built server.** A journal that's cut short or has one bit changed, a second server on the same folder, and a bad TIME_ZONE or ADMIN_NAME were each refused with a reason. ADMIN_EMAIL didn't bring back a disabled admin, or promote a lead.
- **Charts and the table.** Steep gains, a finish ten years off, deliveries that are early, late or on the first day, dark and high-contrast colors, a phone on its side, searching by date, and filtering by a lead whose name has punctuation.
- **Years of history, in the browser.** 30 projects with a year of weekly forecasts, and 300 with two years. A copy with its calendar moved wrote that data, and the program as it's committed served it.

### Bugs
1. **In the table, "Needs a new forecast" under "At this pace" isn't amber.**
   - Input: Ann promises Apr 10 on Mar 1, Mar 8 and Apr 5. On Apr 12, Eve opens the overview's table, 1,280 pixels wide.
   - Right answer: amber, as on its card. NOTES.md has: Once a projected finish is before today, "At this pace" says "Needs a new forecast" in amber.
   - What it did: the words are black, like any date in that column. In the same row, the same words under "At the recent pace" are amber.
2. **On a phone, the projected finish is printed over a label of the chart's axis.**
   - Input: Ann promises Dec 15 on Mar 1, and Nov 15 on Mar 8. That day, Eve opens the project's screen in Chromium, 390 or 360 pixels wide. It doesn't happen at 1,280.
   - Right answer: the two dates are clear of each other, so that both can be read.
   - What it did: "Apr 25, 2027" runs into the year of "May 2027". With Jun 30, 2028 on Mar 1 and Jun 30, 2027 on Mar 15, at 360 pixels, "Mar 19, 2027" runs across the whole year of "Apr 2027".

### For the owner to decide
I saw each of these. No rule forbids them, but they could hurt or mislead someone.
1. **An executive can let back in a lead whom an admin has disabled.** Ada disables Ann, Eve enables her, and Ann signs in with her old password. NOTES.md says that an executive can invite leads and disable them, and nothing about enabling.
2. **A project doesn't show that its lead has been disabled.** Its screen still says "Led by Ann Lee", and a question says "Waiting for Ann Lee", though nobody can answer it or forecast until there's a handover.
3. **One early gain is projected as if it would come every week.** With bug 2's input, the project has a green "At this pace" of Apr 25, "204 days earlier than promised", after a single change of 30 days. The recent pace doesn't count on a gain going on, but "At this pace" does.
4. **"No change since forecast 2" is also said of a date that moved and came back.** Forecast 2 promises Jul 2 and is agreed as the baseline, forecast 3 promises Aug 2, and forecast 4 promises Jul 2. The log on the same screen has two changes since forecast 2.
5. **The table forgets its search and its order.** Eve searches for a lead, sorts by the slip per week, opens a project and goes Back. She gets every project, in the opening order, and has to do it again for each one.
6. **A reminder that waited for the mail relay is sent even if it's no longer true.** The relay is down on Mar 8, when two reminders are due. Ann forecasts one project, and Eve cancels the other. Once the relay is back, Ann gets "It's time for this week's forecast" for both.
7. **The charts and the Questions screen get slower for good.** Each draws everything at once, and nothing is ever removed. With 300 projects of 105 forecasts, the charts took 4 s to appear, and the 4,757 questions took 6 s. The table and a project's screen took under 0.3 s, as did every screen with 30 projects of 53 forecasts.
