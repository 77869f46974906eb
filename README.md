# How the Date Has Moved

This is a web app for a company that wants to know when its software projects will really finish. Each week, a project's lead enters the date that they expect to finish, with a sentence to explain any change. Nobody can rewrite or backdate a forecast. Executives see every promise drawn against the day it was made, how many days the project slips each week, and where that pace would put the finish. They can ask about any forecast, and the lead answers beside the chart.

SPEC.md is the owner's brief, and NOTES.md has the rules in full.

## Trying it
You need Stet, and Node 22.15 or later. Run this in the project's folder, and wait for it to print `ready 8080`. It saves its data in data/, and Ctrl-C stops it.

    ADMIN_NAME=Ada ADMIN_EMAIL=ada@example.com ADMIN_PASSWORD=try-it-out-first stet run

1. Open http://127.0.0.1:8080, and sign in as `ada@example.com` with the password `try-it-out-first`. Ada is an admin, and so also an executive.
2. Go to **People**. Enter the name `Ann` and the email `ann@example.com`, leave the role as lead, and press **Invite**. Nobody can join without an invitation.
3. With no mail settings, the invitation is printed in the terminal. Open its link in a private window, so that Ada stays signed in. Enter the password `anns-own-password`, press **Set password** and then **Sign in with it**, and sign in as `ann@example.com`.
4. As Ann, press **New project**, enter the name `Atlas`, and press **Start project**.
5. Press **Add forecast**, choose a day a few months from now, and press **Record forecast**. Atlas is now "Too early to tell", since a pace takes forecasts from two different days.
6. As Ada, go to **Projects** and open Atlas. Type `Does that include testing?` under "Ask about this forecast", and press **Ask**.
7. Within a few seconds, the question appears beside Ann's chart. Type `Yes, two weeks of it.` under it, and press **Answer**. Ada's screen then shows the answer.

## Where a projected finish comes from
Say that on March 1 Ann promises April 30, and on March 15 she promises May 7.

- The date has moved 7 days in the 14 days between those forecasts, so the slip per week is +3.5 days.
- On March 15, there are 53 days left until May 7.
- At that pace the date moves half a day later for each day that passes, so each day brings the finish only half a day closer. The 53 days then take 53 × 14 ÷ (14 − 7) = 106 days. Any part of a day would be rounded up.
- 106 days after March 15 is June 29, which is what's shown under "At this pace".

Had she promised May 14 or later, the date would have moved by at least as many days as had passed. Atlas would then be "Getting no closer", with no projected finish.

A project is measured from its *baseline*. To begin with, that's the last forecast of its first day, so a typo can be corrected that day. After a change of scope, the lead can ask for a later forecast to be the baseline, and an executive agrees or declines. Once a project has enough history, it also shows its *recent pace*, over the last four weeks or so, and the finish that this leads to. Under the forecasts, its *record* lists each handover, rename, closing, reopening and request for a baseline.

## Limits
- **Names that only look alike can mislead.** The log shows people by name, and an invitation is refused if its name is taken. But "Ann" with a Cyrillic А or an invisible character counts as another name. So an executive could invite their own second address under it, and seem to forecast as Ann. The People screen gives each account's address.
- **A typo that's corrected a day late can mean "Getting no closer" for months.** If Ann types March 30 for September 30 and corrects it the next day, the date has moved 184 days. Atlas is then getting no closer until she forecasts more than 184 days after her first day, even if a new baseline is agreed.
- **"At this pace" projects one early gain as if it would go on.** If Ann promises December 15 on March 1, and November 15 a week later, it projects April 25. The finish at the recent pace doesn't count on a gain.
- **A forecast made under a clock that's far ahead blocks its project until that day.** Once the server's clock is put right, a new forecast or a delivery would be backdated, so it's refused, and nobody can remove the bad forecast. An executive can still cancel the project.
- **The charts and the Questions screen slow down with hundreds of projects.** Each draws everything at once, and nothing is ever removed. With 300 projects of two years each, they took 4 and 6 seconds to appear. The table and a project's own screen stay quick.

## What's proved
`stet prove` shows that these hold for every input, and not just for those that a test tries.

**Saved data keeps its rules, whatever change the server makes** (src/state.stet). Only a project's lead can add a forecast, answer a question, ask for a baseline or mark the project as delivered. Only an executive can ask a question, choose another lead, or cancel or reopen a project. A baseline changes only when an executive who doesn't lead the project agrees to the request that's waiting. Nobody can rewrite or remove a forecast, a question, an answer or an entry in a record, or remove a project. A forecast has the server's date, goes after the earlier ones, and gives a reason if it moves the date. Every change to a project's name, lead, status or request has a true entry in its record. The daily limits hold, and no invitation takes another account's name. These rules are also checked as each change is saved, but they say nothing of data that another release saved.

**The server accepts just what it should, and sends what was saved.** A forecast, a question, an answer or a change to a project is accepted exactly when the table in NOTES.md allows it and it's valid, up to date and within the day's limits (src/permissions.stet). An executive is sent every project and a lead just their own, each with its saved history and the pace of those forecasts. Only an admin can enable a disabled account.

**A lead can't tell from a reply that someone else's project exists** (src/privacy.stet). Whatever other projects there are, the lead gets the same replies and the same refusals, and nothing that's done to one project changes another. This doesn't cover how long a reply takes, or how an open screen hears of changes. People's names aren't treated as secret.

**The arithmetic follows the rules in NOTES.md,** for any forecasts that the server accepts (share/). That covers which forecast a project is measured from, its slip per week and how that's rounded, when it's getting no closer, and its finish at both paces. A projected finish is never before today, and after a slip it's never sooner than the lead says. Going quiet never improves a pace, and no agreed baseline hides that a project has been getting no closer since it started.

**Each project has the right standing,** which is the label beside its name, such as "Slipping" (site/src/standing.stet). A project under way whose date has passed, or is later than its baseline's, never stands as holding or gaining. One that's closed or getting no closer has no projected finish at either pace.

The proofs are about accounts, so they don't stop one person from having two. They're about calls that end without a panic, and they take Stet's word for its store, its pages and who is signed in. Whoever controls the server's clock or its disk is trusted.

## What's only tested
`stet test` runs the tests, most of which open the real page against the real server, and some of which use Chromium. These things are tested and not proved:
- All that the page shows is only tested, including its words, colors, totals, order, previews, charts and layout, and the day that it takes for today. The figures are compared with ones that were worked out by hand.
- Signing in, invitations, roles, disabling an account, mail and reminders are only tested. So is that an account stays disabled after a new invitation, role or mailed link, and that the name beside a forecast stays the same.
- The proofs rely on which day a moment falls on in your time zone, which names count as the same, and that the daily limits count every row. Those are only tested.
- Tests also cover people acting at once, old screens, lost replies, restarts, data from earlier releases, and that no request panics.

The lengths of names and texts are checked as each arrives.

## Finding your way in the code
Start with share/pace.stet, which has the arithmetic, src/state.stet, which has the data and its rules, and src/access.stet, which says who may see and do what. The page starts in site/src/app.stet. AGENTS.md says what to keep in mind when you change them.

The page uses Stet's starter look and its data_table, dialog, menus, toasts, tooltips, relative_time, avatar and icons. Stet has no part for charts. The page leaves out these parts:
- It doesn't use zoomable, which would scale a chart's labels too, where "So far" and "From the baseline" redraw the axes.
- It doesn't use panes, since the chart and its questions have to stack on a phone.
- It doesn't use tabs, since its switches redraw the same content, which the look's segmented buttons suit.
- It doesn't use combobox, since a plain select does for one company's leads, or shortcuts, since a visit is only a few clicks.

## Putting it online
Stet's pages are experimental, and `stet doc KNOWN.pages` lists their known bugs.

For a hosting service, run `stet release --verify --target x86_64-linux-gnu` and then `stet deploy docker`, which adds a Dockerfile and out/backup. Ship everything in out/, and give it these settings. `stet doc DEPLOY BACKUPS` has the rest.
- HOST=0.0.0.0 serves other machines, and PORT is 8080 by default. HOSTS lists the names that people call it by, separated by commas, such as notes.example.com or a router's nas.lan or nas.fritz.box. The server refuses any other, apart from an address or a local name such as localhost.
- STET_BEHIND_PROXY=https says that a proxy in front of it handles TLS. With no proxy, as on a local network, set it to `none`. Passwords and cookies then travel unencrypted.
- DATA is the folder that it saves in, which has to be on a disk that lasts. After the first start, set DATA_THERE=1, so that it won't start empty if that disk is missing. Back it up with `out/backup --from FOLDER --to NEW_FOLDER`, and never with cp.
- TIME_ZONE, such as Europe/Berlin, decides which day a forecast is made on. It's UTC until it has been set.
- ADMIN_NAME, ADMIN_EMAIL and ADMIN_PASSWORD add an admin. Admins give roles, enable disabled accounts, and can demote or disable each other. Use an address that's yours, since its mail can reset the password. If no admin can sign in, a new address adds another.
- SMTP is the mail relay's HOST:PORT, and SMTP_LOGIN is user:password@HOST if it needs a login. MAIL_FROM is the sender's address, and SITE_URL is where a mail's links lead.
