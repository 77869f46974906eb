# How the Date Has Moved

A delivery forecast log. Each week, a project's lead enters the date they expect to finish, and a sentence explaining any change. Executives see every promise drawn against the day it was made, how many days the project slips per week, where that pace would put the finish, and which projects are past their date. They can ask about any forecast, and the lead answers beside the chart. NOTES.md has the rules.

## Starting it
You need Stet, and Node 22.15 or later.

    ADMIN_NAME=Ada ADMIN_EMAIL=ada@example.com ADMIN_PASSWORD=… stet run --watch

Open http://127.0.0.1:8081, sign in as that admin, and invite executives and leads under People. Nobody can join without an invitation. With no mail settings, the invitations are printed in the terminal. `stet prove` checks the proofs, and `stet test` runs the tests, some of them in Chromium.

Start reading at share/pace.stet, which has the arithmetic, src/state.stet, which has the data and its rules, and src/access.stet, which says who may see and do what. The page starts in site/src/app.stet.

## What's proved
These hold for every change that the server can make, and are also checked as each is saved:
- Only a project's lead can add its forecasts, in their own name, while it's under way. One that changes the date has a reason.
- Nobody can rewrite or remove a forecast, a question or an answer, or remove a project.
- A forecast has the time on the server's clock, and goes after the earlier ones. Turning that time into a day in your time zone is only tested.
- Only an executive can ask about a forecast, and only the project's lead can answer.
- Only an executive can choose someone else as a lead, or cancel or reopen a project. Only its lead can mark it as delivered.

These hold for any first and latest forecast, on any day:
- A project is getting no closer exactly when its date has moved later by at least as many days as have passed between them. It then has no projected finish.
- Going quiet never changes a project's pace, or takes it out of "Getting no closer".
- A project under way whose promised date has passed never stands as holding or gaining. It's "Past its date", unless it's getting no closer, and no other project is.
- A projected finish is the first day on which the calendar would catch up with the moving date. After a slip, it's never sooner than the lead's own date.
- A projected finish is never before today, and only gives way to "Needs a new forecast" once it has passed.
- The slip per week is right to within a tenth of a day, and rounding never hides a slip or shows 7.0 too soon.

Forecasts, questions and answers are private rows. Apart from the rules, only one function can unlock them, and it's proved to do that just for an executive or the project's lead.

## What's only tested
- That the server accepts what it should, saves what was typed, and gives the arithmetic the right two forecasts and today's date.
- That each query passes the real caller, and that a lead can't tell that someone else's project exists.
- All that the page shows, including the totals, the order and the charts, whose positions are compared with ones worked out by hand, and whose labels are measured in Chromium to be inside their cards.
- Mail and reminders, people acting at once, old screens, lost replies and restarts.

Whoever controls the server's clock or its disk is trusted.

## Stet's page parts
The page uses the starter's look, data_table, dialog, menus, toasts, tooltips, relative_time, avatar and icons. There's no part for charts. It leaves these:
- zoomable, which would scale the labels too, where "So far" redraws the axes.
- panes, since the chart and its questions have to stack on a phone.
- tabs, since the two switches redraw the same content, which the look's segmented buttons suit.
- combobox, since a plain select does for one company's leads, and shortcuts, since a visit is only a few clicks.

## Putting it online
Stet's pages are experimental, and `stet doc KNOWN.pages` lists their known bugs.

For a hosting service, run `stet release --verify --target x86_64-linux-gnu` and then `stet deploy docker`, which adds a Dockerfile and out/backup. Ship everything in out/, and give it these settings. `stet doc DEPLOY BACKUPS` has the rest.
- HOST=0.0.0.0 serves other machines, and PORT is 8080 by default. HOSTS lists the names that people call it by, separated by commas, such as notes.example.com or a router's nas.lan or nas.fritz.box. The server refuses any other, apart from an address or a local name such as localhost.
- STET_BEHIND_PROXY=https says that a proxy in front of it handles TLS. With no proxy, as on a local network, set it to `none`. Passwords and cookies then travel unencrypted.
- DATA is the folder that it saves in, which has to be on a disk that lasts. After the first start, set DATA_THERE=1, so that it won't start empty if that disk is missing. Back it up with `out/backup --from FOLDER --to NEW_FOLDER`, and never with cp.
- TIME_ZONE, such as Europe/Berlin, decides which day a forecast is made on. It's UTC until it has been set.
- ADMIN_NAME, ADMIN_EMAIL and ADMIN_PASSWORD add an admin. Admins give roles, and can demote or disable each other. Use an address that's yours, since its mail can reset the password. If no admin can sign in, a new address adds another.
- SMTP is the mail relay's HOST:PORT, and SMTP_LOGIN is user:password@HOST if it needs a login. MAIL_FROM is the sender's address, and SITE_URL is where a mail's links lead.
