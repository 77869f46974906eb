# Notes

## Rules that must always hold

### Who may see and do what
| | A project's lead | Another lead | An executive |
|-|-|-|-|
| See the project, its record, forecasts, questions and answers | Yes | No, nor that it exists | Yes |
| Add a forecast | Yes | No | No |
| Ask about a forecast | No | No | Yes |
| Answer a question | Yes | No | No |
| Mark it as delivered | Yes | No | No |
| Ask for a new baseline | Yes | No | No |
| Agree to a new baseline, or decline it | No | No | Yes |
| Change its name or description | Yes | No | Yes |
| Give it a new lead, cancel it or reopen it | No | No | Yes |

- Anyone may start a project that they lead themselves, and an executive may start one for someone else. An executive who leads a project may do what either column allows, except decide on its baseline. An admin is an executive who also gives out roles.
- A lead learns nothing of another's project from any reply, including those about a baseline, a record or a limit.
- Nobody joins without an invitation, and a visitor sees only the sign-in form.
- An invitation is refused, with a message that says why, if another account has that name, ignoring case and extra spaces. Disabled accounts and waiting invitations count.
- A disabled account stays disabled until an admin enables it, whoever disabled it. An executive isn't offered that, and their request for it is refused.

### What's saved
- Nobody can remove a project, or rewrite or remove a forecast, a question, an answer or an entry in a record, not even an admin.
- Nobody can backdate a forecast, a delivery or an entry. Each is dated by the server. A forecast goes after all the earlier ones, and an entry after all the earlier entries and forecasts.
- A forecast is in its lead's own name, and is only added while the project is under way. It never promises a day that has passed, and if it changes the date, it says why.
- A question is in its asker's own name, is attached to one forecast, and is answered at most once.
- In one of the server's days, a project takes at most 10 forecasts and 10 renames, whoever makes them, and someone who isn't an executive starts at most 20 projects. Refused requests don't count. A refusal gives the limit, and the form keeps what was typed.

### What a project is measured from
- Its starting forecast is the last one made on the day of its first. "First promised", and all that's compared with it, go by that one, and those that it replaced never affect the pace or the standing.
- Its baseline is its starting forecast, until another is agreed. An agreed baseline is that very forecast, so another from the same day counts as a move.
- It's measured from its baseline, except as "Getting no closer" below says. The pace, the standing, the projection, the totals, the order and the forecast form's preview all go by the forecast that it's measured from. No caption says "first promised" of something that's measured from an agreed baseline.

### Pace and standing
- A project's pace is the days that its date has moved, for each week between the forecast that it's measured from and its latest. It has none if those are from the same day. The days since the latest don't count, so going quiet never improves it.
- Its finish "At this pace" is the first day on which the calendar would catch up with a date that kept moving at that pace. After a slip that's never sooner than its lead says, and after a gain it's never later.
- A project is "Getting no closer" exactly when it has a pace, and its date has moved later by at least as many days as have passed between those two forecasts. It then has no projected finish at either pace, and going quiet doesn't end it. Nor does an agreed baseline: while it's true since the starting forecast, the project is measured from that, and its screen says why.
- Any other project under way is "Past its date" if its latest promised date is before today, and otherwise "Slipping" if that's later than its baseline's, even with no pace. Neither is ever shown or counted as holding or gaining.
- No screen projects a finish on a day that has passed, or for a project that's closed.

### Recent pace
- A project's recent pace is its pace since the last forecast that's four weeks or more before the latest. It has one only if that was made on a later day than the one that the project is measured from.
- While a project is under way, its screen, its card and the table all give the same recent pace, day that it's measured from, and finish "At the recent pace". The standing, "At this pace", the totals and the overview's opening order don't depend on these.
- After a recent slip, that finish is the first day on which the calendar would catch up with the latest date if it kept moving at the recent pace, even for a project that's gaining. If the date has held or come forward in that time, it's the lead's own date.
- In place of a day, it says the first of these that applies: "No closer lately" at +7.0 days or more, "Needs a new forecast" if the finish is before today, "No projected finish" if the project is getting no closer, and "After the year 9999".

### Agreeing on a baseline
- Once a project's first day of forecasts is over, its baseline changes only when its lead has asked and a different person, an executive, has agreed to that very request.
- The lead can ask while the project is under way, for a forecast that's after its baseline. Asking and declining each take a reason of up to 300 characters that isn't blank.
- Only one request waits at a time. It changes no figure, and later forecasts don't alter it. It lapses for good if the project gets a new lead, is delivered or is canceled.
- A decision is for the request that the executive was shown, and is refused if that one is no longer waiting. They first see its date, its reason, and the standing and projected finish that agreeing would give.
- An agreement changes no forecast, nor "First promised". It can't be undone, and outlasts handovers and reopening. A later one supersedes it.

### A project's record
- A project's record has an entry for its start, each handover, rename, delivery, cancellation and reopening, and each request for a baseline and how that ended. Its name, lead and status never change without one. A change that's refused, a new description, and a change to the same name or lead add nothing.
- Each entry says who did it and on what day, and the screen shows which forecasts it came between. A start names the lead, a handover both leads, and a rename both names. A reopening says what it undid, and that day. An entry about a baseline has the forecast, its date and any reason.
- If the server's date has gone back, an entry still has that date and goes last, so the days can be out of order.
- Of all that's in the record, only an agreed baseline has any effect on the pace.

## Other rules that a user would notice

### Forecasts and projects
- A finish has to be less than ten years away, which catches a mistyped year.
- A lead may add more than one forecast in a day. They all stay in the log and on the chart, and the log gives each one's change from the one before.
- A forecast is refused once if another was added since the lead opened the form.
- A forecast is due seven days after the last one, or as soon as the promised date has passed. Executives see it as overdue from the eighth day. A project with no forecast says so, and isn't counted as overdue.
- Changing the server's time zone doesn't change the days of earlier forecasts.
- A project that's delivered or canceled shows that in place of its standing. Questions can still be asked and answered.
- When a project gets a new lead, the old one can no longer see it. Its history keeps their name, and waiting questions pass to the new lead.
- The record names people as they were called at the time, even if their invitation is later renamed or withdrawn. A project that's older than its record says so, and has no entries for its past.
- A new project counts toward the limit of whoever started it, even once it's handed over, and not toward that of a lead who is given it. A rename that's over the limit doesn't save a description that's sent with it.

### Baselines
- A project's screen, its card and the table show that a request for a baseline is waiting. Handing the project to the lead that it already has doesn't make that lapse, and nor does a new forecast stop an executive from deciding.
- A lead can't take back a request. If it's declined, the reason is shown beside that forecast as well as in the record.
- With an agreed baseline, a project's screen also gives its date and how much later or earlier the promised date is, and compares a delivery with both that and the first promise. The card and the table say how many have been agreed, and how far the date has moved since it was first promised. The log and the chart mark each one.

### Figures and colors
- The slip per week is rounded to the nearest tenth of a day, and a tie away from zero, but it's 0.0 only if the date hasn't moved, and 7.0 or more only if the project is getting no closer.
- Once a projected finish is before today, it says "Needs a new forecast", and the chart has no dashes or mark for it. That doesn't affect the standing, so a project can still be gaining, and one that's past its date keeps a projected finish that's today or later.
- "Needs a new forecast" and "No closer lately" are amber wherever they're shown. Any other finish has its standing's color under "At this pace" on a project's screen and its card. It has no color at the recent pace, in the table or in the preview of an agreement.
- A project that's slipping but has no pace is listed after the slipping projects that have one. Under "At this pace", its screen and its card say "Too early to tell", in its standing's amber.
- "Past its date" is red, has a total of its own, and is listed just after "Getting no closer". The table can filter by it.
- The charts and figures in a row of cards are level, and no caption under a figure ends with a number alone on a line.

### The table
- Under "At this pace", it has a day, "Needs a new forecast" or else "None". Sorting or searching by a finish goes by its day alone, and projects with no day go last.
- It can be sorted by the recent pace, and projects with none go last. A closed project has its recent pace only on its own screen.
- It has the columns for the recent pace and its finish, and the one for baselines, only once one of its projects has something to put in them.
- Every heading is whole and above the rule. A table that's short of room scrolls sideways.

### Charts
- Where there are forecasts before the baseline, even just ones that were replaced on the first day, the project's chart can be limited and scaled to those from the baseline on. It opens with all of them.
- On a project's chart, the date of a projected finish or a delivery is inside its card, and clear of the axes' labels and of "Today".
- A legend lists "At this pace" only if a chart that it's for has dashes.

### People and mail
- A lead is mailed when they're given a project, when they're asked a question, when their request for a baseline is decided, and each week that passes with no forecast. An executive is mailed when their question is answered. A mail has only the project's name and a link, so it doesn't say which way a request was decided.
- An executive can invite leads, disable them, withdraw their invitations and see who is disabled. An invitation can't be withdrawn while that person leads a project. Withdrawing a disabled person's invitation removes their account, so their address can be invited afresh.
- In older data, accounts may share a name, and a waiting invitation for one of them can only be sent again under another name. An admin who is added by the settings may share a name too.
