# Watchful Eye

A booking sheet for a university machine shop, where the limit is the supervisor's attention and not the machines. The supervisor lists the lathes and mills, posts shifts with a number of attention points, and rates each student on each kind of machine. A beginner takes 3 points, an improving student 2 and a practiced student 1. Students reserve from a sheet that shows which free machines also have enough supervision. Where there's no room they can join a waiting list, which books them as soon as there is. The supervisor sees the load through each shift, and from the same sheet signs students off, or moves them to another machine.

    ADMIN_EMAIL=you@example.com ADMIN_PASSWORD=… stet run --watch    # needs Node 22.15 or later

Open http://127.0.0.1:8081 and sign in with those. Set the shop's time zone when the page offers to, list the machines, and post a shift. Students join with a code that's mailed to them, which `stet run` prints, and can reserve once they're rated. On the People screen an admin can make others supervisors or admins, and any admin can demote or disable the rest.

NOTES.md has the shop's rules.

## Limits
- **The clock follows the server's, both ways.** If that's set back, bookings that were over are upcoming again, at their old points, even for a student who is no longer rated.
- **A time zone can't take the clock back once a booking has begun.** The clock waits for the new zone to catch up. So a zone that's set too far east by mistake costs the empty hours that it skipped, and any booking that falls due before it's noticed.
- **A shift that an earlier release canceled partway can come back** if a time zone then turns the clock back over it, since that release didn't record that it was canceled. It looks just like one that ran to its end, so it's kept. Cancel it again.
- **Letters of different alphabets count as different in a machine's name,** even if they look alike, as a Latin and a Cyrillic "a" do.
- **Mail that can't be sent for three days is dropped,** though its notice stays.
- **The waiting list takes any room that a supervisor makes to lower a shift's points,** unless they remove its requests first.
- **A decision can cancel up to about 9,000 bookings at once,** or 3,000 if their student's name is very long. A larger one is refused as too large to send. Disabling an account has no such limit. Nothing limits how much one student books.
- **A long waiting list slows changes down.** A supervisor's change looks at every request, and a student's booking or cancellation at those of its day. With 2,750 requests for a machine that's taken, that added about 15 ms. In the worst case that we could build, 2,500 that each miss only in the last half hour of a full day, it added a second.

## What's proved, and what's tested
`stet prove` proves these of every change that the server can make. Each is also checked as it runs, and a change that broke one wouldn't be saved.
- The attention booked at any moment never exceeds the shift's points for that moment, and nobody is booked outside a shift. Shifts never overlap. No machine has two students at once, and no student two machines.
- A new booking takes the points of its student's rating on that kind of machine, unless it's the rest of one that was moved. Only a new rating changes them, and once the booking has begun they can only rise.
- A new rating reaches that student's future bookings on that kind, on every day, and one that's under way at too few points. It leaves every other booking alone. It only ends one that would take more points than its shift can spare, or whose kind they're no longer rated on.
- Only a supervisor can change a rating, and never their own. Only a supervisor can change the machines, the shifts or the time zone.
- A student reserves, waits and cancels only for themselves. A request for a place on the waiting list is never edited. A booking is never moved to another time, lengthened or handed on, though a new rating or a move may cut one in two at the present half hour.
- Only a supervisor can move a booking, or the rest of one that's under way, to another machine. That machine is of its kind and in service that day. The booking keeps its student, its time and its points, and the student is left a new notice.
- The waiting list books a student only for a request of theirs that hasn't begun, for its period and on a machine that it asked for. The request then leaves the list, and they're left a notice. Nobody else can book a student more time.
- A machine that's out of service gets no new booking for those days, and keeps none there that isn't over.
- A half hour that's over can't be reserved, and what was booked in it never changes. Nor do its points, while it stays in its shift. Once the sheet has a booking that has begun, no change turns the shop's clock back. None puts it forward into or past a booking.
- A student who loses a request, or any part of a booking, to someone else's change is left a notice, which only they can dismiss. The exception is a request that lapses because its period has begun, even if a new time zone caused that.

It also proves these, for all inputs:
- Every future booking takes the points of its student's present rating, and one that's under way takes at least those. That's true of a new shop, and stays true through every change and as time passes.
- Every half hour of a shift that isn't over has the shift's latest points, and none is in a shift that's marked as canceled. That too is true of a new shop, as time passes and through every change, even a time zone that turns the clock back. So nobody is booked there for more than those points. That canceling a shift marks it, and that a time zone takes away no other shift, are only tested.
- Reserving succeeds exactly when a student is rated on the machine, it's in service, the time isn't over and lies in a shift, both are free, and the attention fits. It saves the booking that was asked for, and changes no other. That it withdraws just their requests that overlap it is only tested.
- Canceling a booking succeeds exactly when it isn't over, and the caller is its student or a supervisor. It keeps just the half hours that are over, and changes no other booking.
- A supervisor's move succeeds exactly when the booking isn't over, and the machine is another of its kind that's in service that day and free for what's left. It needs no spare attention. What's left is then on that machine, and its student has a new notice with that machine and time. Everyone has a machine in just the half hours that they did, and nobody else's booking is altered.
- Once the waiting list has run, nobody is waiting for a place that they could reserve, and time passing doesn't change that. That it runs after every change, and looks at each day that the change touched, is only tested.
- The list alters no existing booking, and books no request ahead of an older one of that day that fits. At its turn, a request is booked exactly when its student could reserve it, and is neither disabled nor a supervisor. Otherwise it stays, unless it has lapsed, or there's one of the reasons to close it that NOTES.md gives.
- Joining the list saves the request that was asked for, or else that booking. Withdrawing a request succeeds exactly when it hasn't lapsed, and the caller is its student or a supervisor.
- A student's list of requests has only their own.
- A sign-off that's accepted sets that one rating. From the present half hour on, its student then holds no machine of that kind without a rating, or at fewer points than it takes. If it's a promotion, each of that student's future bookings on that kind is kept, with fewer points.
- A day's sheet takes a new or changed shift exactly when it overlaps no other, leaves no booking outside a shift and has the points for what's booked. Posting, changing or ending one leaves the sheet's other shifts and its bookings alone, and ending one keeps its earlier half hours. A shift's bookings are canceled before it's ended.
- A change to a shift gives the same points to all its half hours from the present on, and touches no booking or notice.
- Dismissing several notices removes just those that were named, and only the caller's own.
- Only that student or a supervisor can look up a student's ratings and sign-offs. The waiting list and the checks above read them too.

The proofs stop here:
- They trust Stet's store and sign-in, and say nothing of a call that panics. They're about this build's changes, and not data that another release saved. "Older" goes by the order of the store's ids.
- What's said of reserving, canceling, moving, a sign-off and a changed shift is about that step itself. The list may then book or close requests, and leave notices, in the same change.
- "Over" and "future" go by the shop's clock. Reading it from the time zone is only tested, as is that it waits when daylight saving time ends. Nothing stops it going back if the server's own clock is set back.
- It's proved that a notice is left, but not what it says, apart from a move's new machine and time. Nor is it proved that an earlier notice is put right when its booking is moved, canceled or cut short.

Everything else is only tested. That includes:
- Who may do and see what: that only an admin makes someone a supervisor, that a visitor sees nothing, and that a student isn't told who else has booked or is waiting, whose place they got, or anyone's address. Students see the total load, so someone who can see who is at a machine may work out that person's points.
- A supervisor's other decisions: when each is accepted, what it says first that it will do, weekly repeats, that a shift that's over can't be changed, that a changed shift gets the points that were asked for, and which bookings go with a canceled shift or a disabled account.
- The waiting list: when a student may join it, the limit of five, which machine "any" gets, and what a request says that it's waiting for or has ahead of it.
- The mail: that a change sends each student just one, and that a student's go out in order and wait for nobody else's.
- That a machine can't be given a name that reads like another's.
- All that the page shows, including that the sheet has room for each machine's name, which machines a move's dialog offers, and when the sheet changes day.

The tests cover races, lost replies and crashes. They compare the server and its mail with plain lists over generated steps, which wait for places, move bookings, change shifts, machines, ratings, accounts and the time zone, and pass midnight. Others generate outages of the mail relay, and machines' names. test/full_term.py times the built server with twelve machines booked solid for a term, and 500 requests waiting.

    stet prove --thorough
    stet test --thorough --scripts    # needs Chromium and Python 3
    stet accept                       # records the saved types, after they change

## Reading the code
Start with src/sheet.stet, which is one day's shifts and bookings, and holds the rules about attention. src/rerating.stet is what a change of rating does to it, src/moves.stet moves a booking to another machine, and src/waiting_list.stet is what the list does at the end of each change. src/state.stet and src/rules.stet have what's saved and how it may change, src/shop_clock.stet says what's over, and src/access.stet says who may see what. Most other files in src/ export what the screens in site/src/ call, and share/ has what both sides use.

The page uses Stet's look, data tables, dialogs, menus, toasts, tooltips and icons. Three parts that might have fit were left out:
- extra/data_table, for the sheet itself. A booking spans several columns under a chart, and there's nothing to sort. A student's few requests are a list, like their bookings.
- widgets/tabs, for the days of the week. Each day is a link with its own address.
- widgets/range_slider, for a booking's period. Two selects name the exact times, and are easier on a phone.

## Putting it online
Stet's pages are experimental.

For a hosting service, run `stet release --verify --target x86_64-linux-gnu` and then `stet deploy docker`, which adds a Dockerfile and out/backup. Ship everything in out/, and give it these settings. `stet doc DEPLOY BACKUPS` has the rest.
- HOST=0.0.0.0 serves other machines, and PORT is 8080 by default. HOSTS lists the names that people call it by, separated by commas, such as notes.example.com or a router's nas.lan or nas.fritz.box. The server refuses any other, apart from an address or a local name such as localhost.
- STET_BEHIND_PROXY=https says that a proxy in front of it handles TLS. With no proxy, as on a local network, set it to `none`. Passwords and cookies then travel unencrypted.
- Keep the server's clock right, since the shop's clock follows it.
- DATA is the folder that it saves in, which has to be on a disk that lasts. After the first start, set DATA_THERE=1, so that it won't start empty if that disk is missing. Back it up with `out/backup --from FOLDER --to NEW_FOLDER`, and never with cp.
- Back up before an upgrade, since an earlier release may refuse what a later one has saved.
- ADMIN_EMAIL and ADMIN_PASSWORD add an admin, who is the first supervisor. Use an address that's yours, since its mail can reset the password. If no admin can sign in, a new address adds another.
- SMTP is the mail relay's HOST:PORT, and SMTP_LOGIN is user:password@HOST if it needs a login. MAIL_FROM is the sender's address, and SITE_URL is where a mail's links lead. Without them the server starts, but nobody can join.
