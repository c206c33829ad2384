# Reviews

## 2027-01-09, at e17a612
Two bugs, both in what a student is told. I found no way to overbook a shift, lose a booking or change someone else's.

The cases start from `full_shop()` in src/test_shop.tests. It's Monday, Tuesday's shift is 9:00–1:00 with 6 points, Ann has Lathe 1 for 9:00–11:00, and Bo has Mill 1 for 9:00–12:00. Cy is a beginner.

### Bugs
**1. A place that's canceled after its first half hour is still announced as "You have a place", on the page and by mail.**
- Input: Cy waits for Lathe 1 for 9:00–11:00, and gets it when Ann cancels. Cy doesn't dismiss the notice. At 9:40 on Tuesday the supervisor ends the booking, as for a student who hasn't come, and Di reserves Lathe 1 for 9:30–11:00.
- Right: the notice says that the booking has been canceled, as it does if that happens at 9:10. NOTES.md: "Once that booking is canceled, the notice says so instead, as does a mail that's still waiting."
- Seen: under the "Canceled" notice is a green one, "You have a place: Lathe 1 on Tue, Mar 2, 9:00–11:00 am. Please cancel it if you can't come." Cy has no booking left, and Di has the lathe.
- It's the same if, at 9:40, the shift is canceled, Lathe 1 is retired, Cy's rating is removed, or Cy ends the booking. So Cy can be told to come to a shop with no supervisor.
- By mail: the relay goes down at 8:50 on Tuesday, and Ann then cancels. The supervisor ends Cy's booking at 9:35, and the relay comes back. Cy is sent "Canceled", and after it "You have a place", with the same machine and time.

**2. A mail's losses aren't earliest first when they include both a booking and a request.** This is minor, since nothing is left out.
- Input: post a shift for Friday, 9:00–1:00. Cy reserves Lathe 1 for Friday 9:00–11:00, and waits for it for Tuesday 9:00–11:00. The supervisor retires Lathe 1.
- Right: Tuesday's line comes first. NOTES.md: "with all that they lost and why, earliest first".
- Seen: "Canceled: Lathe 1 on Fri, Mar 5", and then "Request closed: Lathe 1 on Tue, Mar 2".

### For the owner to decide
I saw each of these. Most follow from what README.md or NOTES.md says, but they could hurt someone.
- **The waiting list can undo a supervisor's attempt to make room.** Cy waits for Lathe 2 for 9:00–11:00. To lower the shift to 3 points, the supervisor first has to cancel a booking, and cancels Ann's. Cy is booked at once, so the lower figure is still refused, and Ann has lost her place for nothing. The way round is to remove the requests first, which the refusal doesn't say.
- **A booking that's ended just as it's moved can stay.** At 10:10, Ann's "End the booking" arrives just after her move to Lathe 2. She's told "That booking is already over.", and still has Lathe 2 until 11:00, which her page does show. At 9:10 the same race ends the booking. This bears on the open question in NOTES.md.
- **A wrong time zone drops requests with no notice.** At 9:00 on Monday, Cy waits for 11:00 that day. The zone is set to Moscow and straight back to UTC. The request is gone, and Cy isn't told.
- **A wrong time zone can close the shop for the day.** Once a booking has begun, setting Tokyo at 9:40 and going straight back to UTC leaves 2:00 pm refused as "already passed".
- **If the server's clock is set back, a student who isn't rated can hold a machine.** Ann's rating was removed at noon, and the clock was set back four hours. Her 9:00 booking was upcoming again.
- **One student can book enough that their rating can't be removed.** With 10,192 half-hour bookings on one lathe, both that and retiring the lathe were refused with "the request is too large". Disabling the account worked.
- **A student who is made a supervisor keeps bookings that can't be rerated.** They can only be canceled.
- **Anyone who joins sees the load before they're rated,** and so the points of someone who is alone at a machine.
- **A past half hour with no bookings can be given new points.** At 10:10, change a 9:00 shift of 6 points to start at 10:00, and then at 9:00 with 2 points. It now shows 2 for 9:00–10:00, though rule 10 says that those never change.

### Also tried, with nothing wrong
- The built server, with 4,000 random reservations, waits, cancellations, moves and sign-offs from eight callers at once, and four kills. After every hundred, the loads, clashes, points and notices were checked by a separate script.
- A mail relay that defers one student and refuses another, and a reason with line breaks, HTML and emoji. The other students' mail went at once, and the deferred one five minutes later.
- A day with 2,500 requests, on which a move, a cancellation and canceling the shift each took under 0.1 s. A promotion with 10,192 bookings took 0.5 s. I didn't rebuild README.md's worst case for the list.
- On the page: a move with a lost reply, a repeat or no network; dialogs left open while others change the shift, the rating or the list behind them; the reserving and moving dialogs at 320 pixels; years 1 and 9999; a student at a supervisor's address; and joining with an address that has been invited.

### What's called proved
Two slips, planted in a copy, still passed `stet prove`: reserving withdrew all of the student's requests that day, and the waiting list didn't run after a student's change. README.md called both rules proved, and now says which part is. It also now says that a time zone can drop a request with no notice, and that giving out roles is only tested.

## 2027-01-09, second review, at 4454c18
Four more bugs, of which only the first is likely to hurt anyone. The two above are still open. Again I found no way to overbook a shift, lose a booking or change someone else's.

This one looked where the first hadn't: at accounts and roles, upgrades, damaged data, the order of mail, and the tables. The cases start from `full_shop()` too, unless they say otherwise.

### Bugs
**3. After a mail outage, a student's last mail can say "Canceled" of a booking that they have.**
- Input: the relay goes down, and the supervisor cancels Ann's booking. Cy reserves Lathe 1 for 9:00–11:00, and Ann waits for it, without dismissing her notice. Five minutes later the relay comes back, and Cy cancels, so the list gives it back to Ann.
- Right: her mail leaves her knowing that she has the lathe. NOTES.md gives no order between mails, but no owner would want her told last that she has lost it.
- Seen: "You have a place: Lathe 1 on Tue, Mar 2, 9:00–11:00 am", and after it "Canceled: Lathe 1 on Tue, Mar 2, 9:00–11:00 am. Admin canceled it." Nothing says that this is the older news. She still holds the lathe and 3 points, and has no reason to come. It's the same after 30 minutes or two hours.

**4. Two machines can have what the sheet shows as one name.** This is minor.
- Input: on the Machines screen, add a lathe called `Lathe  1`, with two spaces. The server also takes one with a no-break space, as in a name that's pasted.
- Right: it's refused, as `lathe 1` and a trailing space are. NOTES.md: "No two machines have the same name".
- Seen: it's added. Ed's sheet has two rows that read "Lathe 1", one taken for 9:00–11:00 and one free.

**5. A supervisor who was a student isn't shown which machines are free during a booking that they kept.** This is minor.
- Input: raise the shift to 9 points, make Ann a supervisor, and open her sheet.
- Right: Lathe 2 and Mill 2 are "Free" for 9:00–11:00, since they're idle and there are 3 points to spare.
- Seen: those half hours are gray, like ones that are over. A supervisor's legend has no entry for that.

**6. A student who is made a supervisor just as they join the list keeps the request.** This is minor, since it wasn't booked.
- Input, on the built server: a student sends `requests/join` for a machine that's taken, just as the admin makes them a supervisor. It happened in 43 of 50 tries. To be sure of it, send the call's headers, change the role, and then send its body.
- Right: it's refused, or closed with a notice, as it is if either call comes first. NOTES.md: they keep "their bookings, but not their requests".
- Seen: both calls succeed, and the supervisor is on the shift's list with no notice. The request was only closed when someone next canceled a booking on that day.

### For the owner to decide
I saw each of these.
- **Setting a new shop's time zone can bring back points that were lowered.** The clock is still in UTC, at 8:00 am in Los Angeles. Post 1:00–5:00 pm today with 6 points, change that to 3, and then set the zone. The shift is five hours off and its form says 3, but it has 6 until 4:00, and two beginners could both reserve 1:00–3:00. The sheet does show each half hour's figure.
- **A wrong rating can't be undone once someone is waiting.** Cy waits for Lathe 1 for 9:00–11:00. Ann's rating is removed by mistake and given straight back. Cy has her place.
- **The list can book someone with a minute to go.** Ann cancels at 8:59 on Tuesday, and Cy is booked for 9:00, at 3 points. There's no cutoff.
- **Mail is dropped after three days.** With the relay down for 80 hours, Cy was never mailed about a canceled booking that was still days away. After 48 hours, Cy was. README.md doesn't mention this.
- **A notice keeps a machine's old name.** Ann is moved to Lathe 2, and the lathes are then renumbered, so that hers is Lathe 3. Her notice still says "You have a new machine: Lathe 2", which is now the one that she left.
- **A student can take another's name.** Ann renamed herself "ed". Neither her booking's dialog nor her record shows an address, so a supervisor who signs off from those can't tell the two apart by name.
- **On a phone, the sheet cuts a machine's name to about eight letters.** At 390 pixels, "Bridgeport Mill 1" and "Bridgeport Mill 2" both read "Bridgepo…".
- **A sign-off's dialog closes if its row leaves the page.** With 25 students, start rating the last, and have someone join whose name sorts earlier. The note is quoted on the screen, but has to be entered again.

### Also tried, with nothing wrong
- Data from four earlier releases (0b6ffe4, 8d018bc, 79c43e2 and 01025d3), each with mail still waiting. It opened with the same loads and ratings, the mail was sent, and an old booking could be moved. Each of those releases then refused the newer data.
- A journal that was cut short, emptied or removed, and a second server on one folder, which were all refused. A folder behind a link worked.
- Two admins demoting each other at once, 300 times, which always left one. A supervisor demoted during a cancellation or a sign-off, and a student disabled while reserving.
- A supervisor inviting an address that has an account, and trying to take over, withdraw or disable an admin's invitation.
- One day with 1,440 bookings on 60 machines. Reserving took 0.02 s, a rating 0.3 s, and canceling the shift 2.7 s.
- Older zone names that browsers give, such as Asia/Calcutta, and a device with another language and zone.
- On the page: two supervisors editing one shift, before it and while it's under way; sorting and searching the students; a waiting list that shrinks while its second page is open; a note left unsent for one student, and then another's dialog; reasons, weeks and points just over their limits; and a name of 100 letters on a phone.
