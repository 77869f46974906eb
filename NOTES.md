# Notes

## Open questions about the spec
- Should a project that's getting no closer have a finish at its recent pace, once it has steadied? The ticket for the recent pace gives one to every project under way, but SPEC.md says that such a project is shown "without a projected finish", and the ticket doesn't lift that. So it shows its recent pace, and "No projected finish" in place of the day.

## Rules that must always hold

### Who may see and do what
Nobody joins without an invitation, and a visitor sees only the sign-in form. Leads can't see each other's projects.

| | A project's lead | Another lead | An executive |
|-|-|-|-|
| See the project, its record, forecasts, questions and answers | Yes | No, nor that it exists | Yes |
| Add a forecast | Yes | No | No |
| Ask about a forecast | No | No | Yes |
| Answer a question | Yes | No | No |
| Mark it as delivered | Yes | No | No |
| Ask for a new baseline | Yes | No | No |
| Agree to a new baseline, or decline it | No | No | Yes |
| Change its name or description | Yes | No | Yes |
| Give it a new lead, cancel it or reopen it | No | No | Yes |

Anyone may start a project that they lead themselves, and an executive may start one for someone else. An executive who leads a project may do what either column allows, except decide on its baseline. An admin is an executive who also gives out roles.

### Accounts
- A disabled account stays disabled until an admin enables it, whoever disabled it. An executive isn't offered that, and their request for it is refused.

### Names
- An invitation is refused, with a message that says why, if another account has that name, ignoring case and extra spaces. Disabled accounts and waiting invitations count.

### Forecasts
- Only a project's lead can add its forecasts, in their own name, and only while it's under way.
- Nobody can rewrite or remove a forecast, not even an admin.
- Nobody can backdate a forecast. It's dated by the server, and goes after all the earlier ones.
- A forecast that changes the date says why.
- No forecast promises a day that has already passed.

### Pace
- A project's starting forecast is the last one made on the day of its first. "First promised", and all that's compared with it, go by that one.
- A project's baseline is its starting forecast, until another is agreed. An agreed baseline is that very forecast, so another from the same day doesn't replace it, and counts as a move.
- A project is measured from its baseline, except that while it's getting no closer as measured from its starting forecast, it's measured from that, and its screen says why. The pace, the standing, the projection, the totals, the order, the forecast form's preview and the rules below all go by the forecast that it's measured from.
- A forecast that was replaced on a project's first day never affects its pace or its standing.
- A project's pace is the days that its date has moved since that forecast, for each week between that one and its latest. The days since the latest don't count.
- Its projected finish is the first day on which the calendar would catch up with a date that kept moving at that pace.
- A project whose date has moved later by at least as many days as have passed between those forecasts is shown as getting no closer, and never has a projected finish.
- A project with no forecast on a later day than the one that it's measured from has no pace, and isn't getting no closer, even if its date was put back.
- A project under way whose promised date is later than its baseline's always stands as "Slipping", "Past its date" or "Getting no closer". That's so even if its latest forecast is from the baseline's day, when it has no pace and no projected finish.
- Moving earlier never counts as getting no closer. Under "At this pace", a date that has come forward is projected to finish no later than its lead says.
- A project that has slipped is never projected to finish sooner than its lead says.
- A project under way whose latest promised date is before today stands as "Past its date", unless it's getting no closer. It's never shown or counted as holding or gaining.
- No screen projects a finish on a day that has already passed.
- Going quiet never improves a project's pace, or takes it out of "Getting no closer".

### Recent pace
- A project's recent pace is its pace since the last forecast that's four weeks or more before the latest. It has one only if that was made on a later day than the one that the project is measured from.
- While a project is under way, its screen, its card and the table give its recent pace, the day that it's measured from, and its finish "At the recent pace". They're the same wherever they're shown.
- After a recent slip, that finish is the first day on which the calendar would catch up with the latest date if it kept moving at the recent pace, even for a project that's gaining. If the date has held or come forward in that time, it's the lead's own date.
- A recent pace of +7.0 days or more leads to no finish, and says "No closer lately" in amber. A finish before today says "Needs a new forecast", and one that's off the calendar says "After the year 9999".
- A project that's getting no closer has no finish at its recent pace either. It says "No projected finish" in place of a day or "After the year 9999".
- The recent pace never changes a project's standing, "At this pace", the totals or the order in which the overview opens.

### Baselines
- Once a project's first day of forecasts is over, its baseline changes only when its lead has asked and a different person, an executive, has agreed to that very request. Both stay on record.
- Only its lead can ask, while it's under way, and for a forecast that's after its baseline. Asking and declining each take a reason of up to 300 characters that isn't blank.
- Only one request waits at a time. It changes no figure, and later forecasts don't alter it. It lapses for good if the project gets a new lead, is delivered or is canceled.
- A decision is for the request that the executive was shown, and is refused if that one is no longer waiting. They first see its date, its reason, and the standing and projected finish that agreeing would give.
- An agreement can't be undone, and outlasts handovers and reopening. A later one supersedes it.
- No agreement changes a forecast or "First promised", or takes a project out of "Getting no closer" while its date has moved, since its starting forecast, by at least as many days as have passed.
- No caption says "first promised" of something that's measured from an agreed baseline.
- A lead learns nothing of another's project from a request or a decision.

### Questions
- Only an executive can ask a question, in their own name, and it's attached to one forecast.
- Only the project's lead can answer it, and only once.
- Nobody can rewrite or remove a question or an answer.

### Projects
- A project is never removed, so its history can't be lost.
- Only an executive chooses someone else to lead a project, cancels it or reopens it.
- Only its lead can mark a project as delivered, and a delivery can't be backdated.

### A project's record
- A project keeps a record of its start and of each handover, rename, delivery, cancellation and reopening, with who did it and the server's day. Its name, lead and status never change without an entry.
- A start names the lead, a handover both leads, and a rename both names. A reopening says what it undid, and that day.
- It also has each request for a baseline and how that ended, with the forecast, its date and the reasons.
- Nobody can rewrite, remove or backdate an entry. It's dated by the server, and goes after all the earlier entries and forecasts.
- A change isn't refused because the server's date is before that of the project's last entry. Its entry has the server's day and still goes last, so the days can be out of order.
- A change that's refused, a new description, and a change to the same name or lead add nothing.
- Its screen shows which forecasts each entry came between. Only an agreed baseline has any effect on the pace.
- A lead learns nothing of another's project from a record.

### Daily limits
- A project takes at most 10 forecasts and 10 renames in a day, whoever makes them.
- Someone who isn't an executive can start at most 20 projects in a day.
- The limits are only daily. There's none on a lead's projects in all.
- Days are the server's, and refused requests don't count. A refusal gives the limit, and the form keeps what was typed. Data that's already over a limit stays.
- A lead learns nothing of another's project from a limit.

## Other rules that a user would notice
- A finish has to be less than ten years away, which catches a mistyped year.
- A lead may add more than one forecast in a day, which is how a mistake is corrected. They all stay in the log and on the chart, and the log gives each one's change from the one before.
- A forecast is refused once if another was added since the lead opened the form, and always if the server's date is before the last forecast's. A delivery is refused then too, but an executive can still cancel the project.
- Everyone goes by the server's time zone. Changing that doesn't change the days of earlier forecasts.
- The slip per week is rounded to the nearest tenth of a day, and a tie away from zero, but it's 0.0 only if the date hasn't moved, and 7.0 or more only if the project is getting no closer.
- The table can be sorted by the recent pace, and projects with none go last. It has the columns for that and its finish only once one of its projects has something to put in them. A closed project has its recent pace only on its own screen, and no finish for it.
- Every heading of the table is whole and above the rule. A table that's short of room scrolls sideways.
- Under "At the recent pace", "Needs a new forecast" is amber too. A day there has no color, whatever the project's standing.
- The charts and figures in a row of cards are level, and no caption under a figure ends with a number alone on a line.
- A project's screen, its card and the table show that a request for a baseline is waiting. Handing the project to the lead that it already has doesn't make that lapse, and nor does a new forecast stop an executive from deciding.
- A lead can't take back a request. If it's declined, the reason is shown beside that forecast as well as in the record. The table has a column for baselines only once one of its projects has a request or an agreement.
- With an agreed baseline, a project's screen also gives its date and how much later or earlier the promised date is, and compares a delivery with both that and the first promise. The card and the table say how many have been agreed, and how far the date has moved since it was first promised. The log and the chart mark each one.
- Where there are forecasts before the baseline, even just ones that were replaced on the first day, the project's chart can be limited and scaled to those from the baseline on. It opens with all of them.
- On a project's chart, the date of a projected finish or a delivery is inside its card, and clear of the axes' labels and of "Today".
- A legend lists "At this pace" only if a chart that it's for has dashes.
- "Past its date" is red, has a total of its own, and is listed just after "Getting no closer". The table can filter by it.
- A project that's slipping but has no pace is listed after the slipping projects that have one. Under "At this pace", its screen and its card say "Too early to tell", in its standing's amber.
- Once a projected finish is before today, "At this pace" says "Needs a new forecast" in amber, wherever it's shown, and the chart has no dashes or mark for it. That doesn't affect the standing, so a project can still be gaining, and one that's past its date keeps a projected finish that's today or later.
- A forecast is due seven days after the last one, or as soon as the promised date has passed. Executives see it as overdue from the eighth day. A project with no forecast says so, and isn't counted as overdue.
- A project that's delivered or canceled shows that in place of its standing, and has no projected finish. Questions can still be asked and answered.
- When a project gets a new lead, the old one can no longer see it. Its history keeps their name, and waiting questions pass to the new lead.
- The record names people as they were called at the time, even if their invitation is later renamed or withdrawn. A project that's older than its record says so, and has no entries for its past.
- A new project counts toward the limit of whoever started it, even once it's handed over, and not toward that of a lead who is given it. A rename that's over the limit doesn't save a description that's sent with it.
- A lead is mailed when they're given a project, when they're asked a question, when their request for a baseline is decided, and each week that passes with no forecast. An executive is mailed when their question is answered. A mail has only the project's name and a link, so it doesn't say which way a request was decided.
- An executive can invite leads, disable them, withdraw their invitations and see who is disabled. An invitation can't be withdrawn while that person leads a project. Withdrawing a disabled person's invitation removes their account, so their address can be invited afresh.
- Accounts that already share a name keep it, but a waiting invitation for one of them can only be sent again under another name. An admin who is added by the settings may share a name too.
