# How the Date Has Moved

A delivery forecast log. Each week, a project's lead enters the date they expect to finish, and a sentence explaining any change. Executives see every promise drawn against the day it was made, how many days the project slips per week, where that pace would put the finish, and which projects are past their date. They can ask about any forecast, and the lead answers beside the chart. NOTES.md has the rules.

A project is measured from its *baseline*. To begin with that's its *starting forecast*, the last one made on the day of its first, so a slip in typing can be corrected that day. A correction on a later day counts as a move.

After a change of scope, the lead can select a later forecast and ask for it to be the baseline, and an executive who doesn't lead the project agrees or declines. "First promised" stays as it was. While a project is getting no closer since its starting forecast, it's measured from that, whatever has been agreed.

Once it has enough history, a project under way also shows its *recent pace*, over the last four weeks or more of its forecasts, and its finish "At the recent pace". A recent gain isn't counted on to go on, and a project that's getting no closer is given no finish.

Under its forecasts, a project's screen has the record of its start and of each handover, rename, delivery, cancellation and reopening, and of each request for a baseline and how it ended.

The log shows people by name, so an invitation is refused if another account has its name, ignoring case and extra spaces. Names that only look alike are allowed, such as "Ann" with a Cyrillic А or with an invisible character, and they can still mislead. The People screen gives each one's address.

## Starting it
You need Stet, and Node 22.15 or later.

    ADMIN_NAME=Ada ADMIN_EMAIL=ada@example.com ADMIN_PASSWORD=… stet run --watch

Open http://127.0.0.1:8081, sign in as that admin, and invite executives and leads under People. Nobody can join without an invitation. With no mail settings, the invitations are printed in the terminal. `stet prove` checks the proofs, and `stet test` runs the tests, some of them in Chromium.

Start reading at share/pace.stet, which has the arithmetic, src/state.stet, which has the data and its rules, and src/access.stet, which says who may see and do what. The page starts in site/src/app.stet.

## What's proved
**Saved data.** These hold for every change that the server can make, and are also checked as each is saved (src/state.stet):
- Only a project's lead can add its forecasts, in their own name, while it's under way. One that changes the date has a reason.
- Nobody can rewrite or remove a forecast, a question or an answer, or remove a project.
- A forecast has the time on the server's clock, and goes after the earlier ones. So they stay numbered with no gap, in the order of their days.
- Only an executive can ask about a forecast, and only the project's lead can answer.
- Only an executive can choose someone else as a lead, cancel or reopen a project, or set someone else's name. Only its lead can mark it as delivered, with the server's date, and never on a day before its last forecast. Nobody who is signed in can change the time zone.
- Only a project's lead can ask for a baseline, while it's under way and no other request is waiting, and for a forecast that's after both the first day and any agreed baseline. A request lapses when the project gets a new lead or closes. Otherwise it only stops waiting if an executive who doesn't lead the project decides it.
- A project gains an agreed baseline only by such a decision, and it's the forecast that was asked for. None is ever removed.
- A project's record gets an entry whenever the project starts, its name, lead or status changes, or a request for a baseline begins or ends. The entry says just what happened and who did it, has the server's day, and goes after the entries and forecasts so far. Nothing else adds an entry, and nobody can rewrite or remove one.
- A project takes at most 10 forecasts and 10 renames in a day, and someone who isn't an executive starts at most 20 projects in a day. That the counting misses none is only tested.
- No invitation gives someone a name that another account has. Which names count as the same is only tested.

These rules say nothing of data that another release saved.

**What the server accepts and sends.** These hold for any caller and any saved data. "The table" is the one in NOTES.md of who may do what (src/permissions.stet).
- A new forecast, question or answer, or a change to a project, is accepted exactly when the table allows it and it's valid, up to date and within the day's limits. What's saved is what was sent. No forecast promises a day that has passed.
- A handover, delivery, cancellation or reopening changes nothing else about the project, apart from making a waiting request lapse. After one of them, another that's sent from an older screen is refused.
- A request for a baseline is accepted exactly when the rules above allow it, and a decision exactly when the table allows it and it names the request that's waiting. Each goes on record as it was sent, and none changes a forecast. The account that asked is the project's lead, and the one that agrees is another.
- Only an admin can enable a disabled account (src/people.stet and src/main.stet). That an admin's request works, and that a new invitation, a new role or a mailed link leaves the account disabled, is only tested.
- An executive is sent every project, and a lead just their own, with just the actions that the table allows them.
- Each project is sent with its own saved details, and its screen gets every forecast, question, answer and entry in its record as it was saved.
- A project's pace is worked out from its saved forecasts, as of the server's today. It's *measured from* its baseline to its latest forecast, or from its starting forecast if it's getting no closer from there.

**Privacy.** A lead can't tell from a reply that someone else's project exists (src/privacy.stet).
- Whatever other projects there are, and whatever is in them, a lead who asks to see projects or questions gets the same reply or refusal. Each change to a project, each request for a baseline and each decision is accepted, or refused in the same words. So is a new project, given how many the lead has started that day.
- A project's limits count only its own forecasts and renames of that day, and a lead's only the projects that they started that day themselves.
- Nothing that's done to one project changes another.
- Forecasts, questions, answers and a project's record are stored locked. Apart from the rules for saved data, only one function can unlock them, and it does that just for an executive or the project's lead.

People's names and the time zone aren't treated as secret. The proof doesn't cover how long a reply takes, or how an open screen hears of changes. It names each kind of request, so a new kind is only tested until it's added there.

**The pace.** These hold for any forecasts and baselines that the server accepts, on any day (share/pace.stet). Slips and gains are since the forecast that the project is measured from, and a projected finish is the one under "At this pace".
- A forecast that was replaced on the first day changes neither the starting forecast nor the pace.
- A project is getting no closer exactly when a day or more has passed between the forecast that it's measured from and its latest, and its date has moved later by at least as many. It then has no projected finish.
- If that's true since its starting forecast, it's getting no closer whatever has been agreed.
- Going quiet never changes a project's pace, or takes it out of "Getting no closer".
- A projected finish is the first day on which the calendar would catch up with the moving date. After a slip, it's never sooner than the lead's own date, and after a gain it's never later.
- A projected finish is never before today, and only gives way to "Needs a new forecast" once it has passed.
- The slip per week is the nearest tenth of a day, except that rounding never shows 0.0 for a date that has moved, or 7.0 too soon.

**The recent pace.** These hold for any forecasts that the server accepts, on any day (share/pace.stet and site/src/wording.stet):
- It's measured from the last forecast that's four weeks or more before the latest, and is rounded as the slip per week is. A project has one only if that forecast was made on a later day than the one that its whole pace is measured from.
- It's "No closer lately" exactly when it's +7.0 days or more.
- After a smaller slip, its finish is the first day on which the calendar would catch up with the moving date. If the date has held or come forward, it's the lead's own date. So it's never sooner than the lead says.
- A finish that has passed gives way to "Needs a new forecast". Otherwise it's given, unless it's after the year 9999 or the project is getting no closer.
- A project that stands as "Getting no closer" has no finish at its recent pace, and nor does one that's closed.

**The standing.** This is the label beside a project's name, such as "Slipping" (site/src/wording.stet):
- A project under way whose date is later than its baseline's always stands as "Slipping", "Past its date" or "Getting no closer". One whose date has passed never stands as holding or gaining.
- No agreement takes a project that's under way out of "Getting no closer" while that's true since its starting forecast.
- A project under way whose promised date has passed is "Past its date", unless it's getting no closer, and no other project is.
- Any other project under way is "Getting no closer" if its pace is, "No forecast yet" if it has no forecast, and "Slipping" if its latest date is after its baseline's. Otherwise it's "Too early to tell" if its latest forecast is from the day of its baseline, and else holding or gaining exactly when that date is on or before its baseline's.
- A project stands as delivered or canceled exactly when it is.

The proofs are about accounts, so they don't stop one person from having two, as an executive can by inviting their own second address. They cover how a figure or a standing is worked out, and not the words that a screen shows for it. They're about calls that end without a panic, and take Stet's word for its store, its pages and who is signed in.

## What's only tested
- Which day a moment falls on in your time zone. The proofs use the same function for that as the code does.
- Signing in, that nobody joins without an invitation, and who may invite, disable or give a role to whom.
- That the name shown beside a forecast, a question or an answer stays the same. The proofs fix whose account it was, and would allow that account to be renamed. Today only someone who hasn't accepted their invitation can be.
- That no request panics, and that a reply reaches the page as it was made.
- All that the page shows, including the day that it passes for the standing, "First promised", what a forecast or an agreement would give, which request a decision is sent for, the record's words, the totals, the order and the charts, whose positions are compared with ones worked out by hand, whose labels are measured in Chromium to be inside their cards and clear of the finish's date, and whose dots are clicked there.
- That the screen, the card and the table agree on a recent pace and its finish, and that it leaves the totals and the opening order alone. That cards are level, that captions keep their numbers with their words, that the table's headings are whole, and that it fits 1,280 pixels are measured in Chromium. A long name for a lead can still make it too wide.
- Mail and reminders. The function that gives a mail its project's name is proved to give it only for someone who may still see the project, but not that every mail uses it.
- People acting at once, old screens, lost replies, restarts, and data from before there were records, limits and baselines.

The lengths of names and texts, and that a reason for a baseline isn't blank, are checked at run time, as each arrives. Whoever controls the server's clock or its disk is trusted.

## Stet's page parts
The page uses the starter's look, data_table, dialog, menus, toasts, tooltips, relative_time, avatar and icons. There's no part for charts. It leaves these:
- zoomable, which would scale the labels too, where "So far" and "From the baseline" redraw the axes.
- panes, since the chart and its questions have to stack on a phone.
- tabs, since the switches redraw the same content, which the look's segmented buttons suit.
- combobox, since a plain select does for one company's leads, and shortcuts, since a visit is only a few clicks.

## Putting it online
Stet's pages are experimental, and `stet doc KNOWN.pages` lists their known bugs.

For a hosting service, run `stet release --verify --target x86_64-linux-gnu` and then `stet deploy docker`, which adds a Dockerfile and out/backup. Ship everything in out/, and give it these settings. `stet doc DEPLOY BACKUPS` has the rest.
- HOST=0.0.0.0 serves other machines, and PORT is 8080 by default. HOSTS lists the names that people call it by, separated by commas, such as notes.example.com or a router's nas.lan or nas.fritz.box. The server refuses any other, apart from an address or a local name such as localhost.
- STET_BEHIND_PROXY=https says that a proxy in front of it handles TLS. With no proxy, as on a local network, set it to `none`. Passwords and cookies then travel unencrypted.
- DATA is the folder that it saves in, which has to be on a disk that lasts. After the first start, set DATA_THERE=1, so that it won't start empty if that disk is missing. Back it up with `out/backup --from FOLDER --to NEW_FOLDER`, and never with cp.
- TIME_ZONE, such as Europe/Berlin, decides which day a forecast is made on. It's UTC until it has been set.
- ADMIN_NAME, ADMIN_EMAIL and ADMIN_PASSWORD add an admin. Admins give roles, enable disabled accounts, and can demote or disable each other. Use an address that's yours, since its mail can reset the password. If no admin can sign in, a new address adds another.
- SMTP is the mail relay's HOST:PORT, and SMTP_LOGIN is user:password@HOST if it needs a login. MAIL_FROM is the sender's address, and SITE_URL is where a mail's links lead.
