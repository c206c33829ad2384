# Watchful Eye

A booking sheet for a university machine shop, where the limit is the supervisor's attention and not the machines. The supervisor lists the lathes and mills, posts shifts with a number of attention points, and rates each student on each kind of machine. A beginner takes 3 points, an improving student 2 and a practiced student 1. Students reserve from a sheet that shows which free machines also have enough supervision. The supervisor sees the load through each shift, and signs students off from the same sheet.

    ADMIN_EMAIL=you@example.com ADMIN_PASSWORD=… stet run --watch    # needs Node 22.15 or later

Open http://127.0.0.1:8081 and sign in with those. Set the shop's time zone when the page offers to, list the machines, and post a shift. Students join with a code that's mailed to them, which `stet run` prints, and can reserve once they're rated. On the People screen an admin can make others supervisors or admins, and any admin can demote or disable the rest.

NOTES.md has the shop's rules, and the questions that the brief left open.

## What's proved, and what's tested
`stet prove` proves these, for all inputs:
- The attention booked at any moment never exceeds the shift's points, and nobody is booked outside a shift. No machine has two students at once, and no student two machines. These are also checked whenever a day's sheet is made.
- A sheet accepts a booking exactly when it lies in a shift, the machine and the student are free, and the attention fits.
- Only a supervisor can change a rating, and never their own. Only a supervisor can change the machines, the shifts or the time zone.
- Applied to a day's sheet, a new rating gives its points to that student's future bookings on that kind of machine, and leaves every other booking alone. It only removes one that would take more points than before, or whose kind they're no longer rated on. A higher rating always takes fewer points. Finding the days to apply it to isn't proved, and is checked on every change.
- The one function that opens a student's training card for a query or a mutation refuses everyone but that student and supervisors.

These are checked on every change, which isn't saved if it breaks one. That the app's own changes never do is only tested.
- A student reserves and cancels only for themselves, at their rating's points, on a machine that's in service.
- What was booked in a half hour that's over never changes.
- A student who loses a booking to a supervisor's decision is left a notice.

Everything else is only tested. That includes the shop's clock, the mail, all that the page shows, and that a student isn't told who else has booked. The tests cover races, lost replies and crashes, and compare the server with a plain list of bookings over generated days. Students see the total load, so someone who can see who is at a machine may work out that person's points.

    stet prove --thorough
    stet test --thorough --scripts    # needs Chromium
    stet accept                       # records the saved types, after they change

## Reading the code
Start with src/sheet.stet, which is one day's shifts and bookings, and holds the rules about attention. src/rerating.stet is what a change of rating does to it. src/state.stet and src/rules.stet have what's saved and how it may change, and src/access.stet says who may see what. Most other files in src/ export what the screens in site/src/ call, and share/ has what both sides use.

The page uses Stet's look, data tables, dialogs, menus, toasts, tooltips and icons. Three parts that might have fit were left out:
- extra/data_table, for the sheet itself. A booking spans several columns under a chart, and there's nothing to sort.
- widgets/tabs, for the days of the week. Each day is a link with its own address.
- widgets/range_slider, for a booking's period. Two selects name the exact times, and are easier on a phone.

## Putting it online
Stet's pages are experimental.

For a hosting service, run `stet release --verify --target x86_64-linux-gnu` and then `stet deploy docker`, which adds a Dockerfile and out/backup. Ship everything in out/, and give it these settings. `stet doc DEPLOY BACKUPS` has the rest.
- HOST=0.0.0.0 serves other machines, and PORT is 8080 by default. HOSTS lists the names that people call it by, separated by commas, such as notes.example.com or a router's nas.lan or nas.fritz.box. The server refuses any other, apart from an address or a local name such as localhost.
- STET_BEHIND_PROXY=https says that a proxy in front of it handles TLS. With no proxy, as on a local network, set it to `none`. Passwords and cookies then travel unencrypted.
- DATA is the folder that it saves in, which has to be on a disk that lasts. After the first start, set DATA_THERE=1, so that it won't start empty if that disk is missing. Back it up with `out/backup --from FOLDER --to NEW_FOLDER`, and never with cp.
- ADMIN_EMAIL and ADMIN_PASSWORD add an admin, who is the first supervisor. Use an address that's yours, since its mail can reset the password. If no admin can sign in, a new address adds another.
- SMTP is the mail relay's HOST:PORT, and SMTP_LOGIN is user:password@HOST if it needs a login. MAIL_FROM is the sender's address, and SITE_URL is where a mail's links lead. Without them the server starts, but nobody can join.
