# Watchful Eye

Watchful Eye is a booking sheet for a university machine shop, where the limit is the supervisor's attention and not the machines. It's a web app with its own server.

The supervisor lists the lathes and mills, posts shifts with a number of attention points, and rates each student on each kind of machine. A beginner takes 3 points, an improving student takes 2 and a practiced student takes 1. Anyone can create an account, but they can't reserve a kind of machine until they're rated on it.

Students reserve from a sheet that shows which free machines also have enough supervision. Where there's no room they can join a waiting list, which books them as soon as there is. The supervisor sees the load through each shift, and from the same sheet signs students off, or moves them to another machine. NOTES.md has the shop's rules in full.

## Try it
You need Stet, and Node 22.15 or later. Start the server from this folder. It keeps its data in data/, and prints its mail instead of sending it.

    ADMIN_EMAIL=admin@example.com ADMIN_PASSWORD=a-long-password stet run

Once it prints `ready 8080`, open http://127.0.0.1:8080. You'll play three people, so choose "Sign out" after each one's turn.

1. **Join as Ann.** Choose "Create an account", enter ann@example.com, the name Ann and the password a-long-password, and choose "Join". Enter the code that the server prints, and choose "Join" again.
2. **Join as Bo** in the same way, with bo@example.com.
3. **Sign in as admin@example.com,** who is the first supervisor, with the password above.
   - Under "Machines", choose "Add a machine", and add Lathe 1. Then add Lathe 2.
   - Under "Shifts", choose "Post a shift", and post one for tomorrow with 4 attention points. Leave its hours at 1:00 to 5:00 pm.
   - Under "Students", choose "Not rated" in Ann's Lathe column, and sign her off as a beginner. Do the same for Bo.
4. **Sign in as Ann.** On the sheet, choose 1:00 pm in Lathe 1's row, and then "Reserve". She now takes 3 of the 4 points until 3:00.
5. **Sign in as Bo,** and choose 1:00 pm in Lathe 2's row. That lathe is idle, but "Reserve" is disabled, and he's offered the waiting list instead. The dialog says why:

       Lathe 2 is free.
       There isn't enough supervision at 1:00 pm. You need 3 points, and the supervisor has 1 to spare.

Press Ctrl-C to stop the server, and delete data/ to start again. In a real shop, set the time zone when the page offers to. On the People screen an admin can make others supervisors or admins, and any admin can demote or disable the rest.

## What's proved, and what's only tested
A rule that's proved holds for every input, and `stet prove` checks the proof. A rule that's tested has held in the cases that the tests try. Anything that isn't called proved here is only tested. The rules in src/rules.stet are also checked as the server runs, and a change that broke one wouldn't be saved.

### The brief's three rules
**The attention booked at any moment never exceeds the shift's points.** This is proved, and so is what it rests on. Nobody is booked outside a shift, and shifts never overlap. Every future booking takes the points of its student's present rating, and one that's under way takes at least those. Every half hour that isn't over has its shift's latest points, even after a time zone turns the clock back.

**Only a supervisor can change a rating.** This is proved, as is that they can't change their own, and that a sign-off sets just the one rating that was asked for.

**A promotion frees points in that student's future bookings on that kind of machine alone.** This is proved, and each of those bookings is kept. It's also proved that a lowered or removed rating reaches just those bookings too, and that one that's under way on that kind is left alone if it already takes enough points. A rating only ends a booking whose shift can't spare the new points, or whose kind its student is no longer rated on. What a sign-off says first that it will do is only tested.

### Getting a machine
It's proved that reserving succeeds exactly when a student is rated on the machine, it's in service, the time isn't over and lies in a shift, both are free, and the attention fits. It saves the booking that was asked for, and changes no other. No machine ever has two students at once, and no student has two machines.

It's proved that the waiting list books a student only for what they asked, just once, and never ahead of an older request of that day that fits. At its turn, a request is booked exactly when its student could reserve it. Otherwise it stays, unless it has lapsed or there's one of the reasons to close it that NOTES.md gives. Once the list has run, nobody is waiting for a place that they could reserve.

It's only tested that the list runs after every change, and looks at each day that the change touched. So are when a student may join it, the limit of five, which machine "any" gets, and that reserving withdraws the requests that it overlaps.

### Keeping it
It's proved that a student reserves, waits and cancels only for themselves. They or a supervisor can cancel a booking exactly when it isn't over, and withdraw a request exactly when it hasn't lapsed. Canceling keeps just the half hours that are over, and changes no other booking. A booking is never moved to another time, lengthened or handed on.

It's proved that only a supervisor can change the machines, the shifts or the time zone, or move a booking. A move succeeds exactly when the booking isn't over, and the machine is another of its kind that's in service and free for what's left. It costs nobody any time at a machine. Changing a shift costs nobody a booking. A machine that's out of service keeps no booking on those days that isn't over, and gets no new one.

It's proved that what was booked in a half hour that's over never changes, and nor do its points while it stays in its shift. No change puts the shop's clock forward into a booking, or turns it back once a booking has begun.

The supervisor's other decisions are only tested. That includes when each is accepted, that a changed shift gets the points that were asked for, which bookings go with a canceled shift or a disabled account, and that a canceled shift stays canceled when the clock goes back.

### Being told
It's proved that a student is left a notice when the list books them, when their booking is moved, and when someone else's change costs them a request or any part of a booking. The exception is a request that lapses because its period has begun. Only that student can dismiss the notice, and dismissing several removes just those that were named.

What a notice says is only tested, apart from a move's new machine and time. That includes how it changes when its booking is later moved, canceled or cut short. All of the mail is only tested.

### Privacy and the page
It's proved that only a student or a supervisor can look up that student's ratings and sign-offs, though the waiting list and the server's own checks read them too. It's also proved that a student's list of requests has only their own.

It's only tested that a visitor sees nothing, that only an admin gives out roles, and that a student isn't told who else has booked or is waiting, or anyone's address. Everything that the page shows is only tested.

### Where the proofs stop
- They trust Stet's store and sign-in, and say nothing of a call that panics. They're about this build's changes, and not about data that another release saved.
- What's said of reserving, canceling, moving, a sign-off and a changed shift is about that step itself. The list may then book or close requests in the same change.
- "Over" and "future" go by the shop's clock, and reading that from the time zone is only tested. "Older" goes by the order of the store's ids.

### Running the checks
    stet prove --thorough
    stet test --thorough --scripts    # needs Chromium and Python 3

The tests follow the example above, and cover races, lost replies, crashes and outages of the mail relay. They also compare the server and its mail with a model made of plain lists, over generated steps. test/full_term.py times the built server with twelve machines booked solid for a term, and 500 requests waiting.

## Limits
- **The clock follows the server's, both ways.** If that's set back, bookings that were over are upcoming again, at their old points, even for a student who is no longer rated.
- **A time zone can't take the clock back once a booking has begun.** The clock waits for the new zone to catch up. So a zone that's set too far east by mistake costs the empty hours that it skipped, and any booking that falls due before it's noticed.
- **A shift that an earlier release canceled partway can come back** if a time zone then turns the clock back over it, since that release didn't record that it was canceled. It looks just like one that ran to its end, so it's kept. Cancel it again.
- **Letters of different alphabets count as different in a machine's name,** even if they look alike, as a Latin and a Cyrillic "a" do.
- **Anyone with an account sees the total load,** so someone who can see who is at a machine may work out that person's rating.
- **Mail that can't be sent for three days is dropped,** though its notice stays.
- **The waiting list takes any room that a supervisor makes to lower a shift's points,** unless they remove its requests first.
- **A decision can cancel up to about 9,000 bookings at once,** or 3,000 if their student's name is very long. A larger one is refused as too large to send. Disabling an account has no such limit. Nothing limits how much one student books.
- **A long waiting list slows changes down.** A supervisor's change looks at every request, and a student's booking or cancellation at those of its day. With 2,750 requests for a machine that's taken, that added about 15 ms. In the worst case that we could build, 2,500 that each miss only in the last half hour of a full day, it added a second.

## Reading the code
Start with src/sheet.stet, which is one day's shifts and bookings, and holds the rules about attention. Then read these:
- src/state.stet has what's saved, and src/rules.stet has how that may change. After you change a saved type, run `stet accept`.
- src/rerating.stet is what a new rating does to a sheet, and src/waiting_list.stet is what the list does at the end of each change.
- src/shop_clock.stet says what's over and what a time zone does, and src/access.stet says who may see what.
- The files whose names end in `_proofs` have the words that claims use, and their lemmas.

Most other files in src/ export what the screens in site/src/ call, and share/ has what both sides use.

The page uses Stet's look, data tables, dialogs, menus, toasts, tooltips and icons. Three parts that might have fit were left out:
- extra/data_table, for the sheet itself. A booking spans several columns under a chart, and there's nothing to sort. A student's few requests are a list, like their bookings.
- widgets/tabs, for the days of the week. Each day is a link with its own address.
- widgets/range_slider, for a booking's period. Two selects name the exact times, and are easier on a phone.

## Putting it online
Stet's pages are experimental.

For a hosting service, run `stet release --verify --target x86_64-linux-gnu` and then `stet deploy docker`, which adds a Dockerfile and out/backup. Ship everything in out/, and give it these settings. `stet doc DEPLOY BACKUPS` has the rest.
- HOST=0.0.0.0 serves other machines, and PORT is 8080 by default. HOSTS lists the names that people call it by, separated by commas, such as notes.example.com or a router's nas.lan or nas.fritz.box. The server refuses any other, apart from an address or a local name such as localhost.
- STET_BEHIND_PROXY=https says that a proxy in front of it handles TLS. With no proxy, as on a local network, set it to `none`. Passwords and cookies then travel unencrypted.
- Keep the server's clock right, since the shop's clock follows it.
- DATA is the folder that it saves in, which has to be on a disk that lasts. After the first start, set DATA_THERE=1, so that it won't start empty if that disk is missing. Back it up with `out/backup --from FOLDER --to NEW_FOLDER`, and never with cp.
- Back up before an upgrade, since an earlier release may refuse what a later one has saved.
- ADMIN_EMAIL and ADMIN_PASSWORD add an admin, who is the first supervisor. Use an address that's yours, since its mail can reset the password. If no admin can sign in, a new address adds another.
- SMTP is the mail relay's HOST:PORT, and SMTP_LOGIN is user:password@HOST if it needs a login. MAIL_FROM is the sender's address, and SITE_URL is where a mail's links lead. Without them the server starts, but nobody can join.
