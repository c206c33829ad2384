# Reviews

## 2027-01-09, at e17a612
Two bugs, both in what a student is told. I found no way to overbook a shift, lose a booking or change someone else's.

The cases start from `full_shop()` in src/test_shop.tests. It's Monday, Tuesday's shift is 9:00–1:00 with 6 points, Ann has Lathe 1 for 9:00–11:00, and Bo has Mill 1 for 9:00–12:00. Cy is a beginner.

### Bugs
**1. A place that's canceled after its first half hour is still announced as "You have a place", on the page and by mail.**
- Input: Cy waits for Lathe 1 for 9:00–11:00, and gets it when Ann cancels. Cy doesn't dismiss the notice. At 9:40 on Tuesday the supervisor ends the booking, as for a student who hasn't come, and Di reserves Lathe 1 for 9:30–11:00.
- Right: the notice says that the booking has been canceled, as it does if that happens at 9:10. NOTES.md: "Once that booking is canceled, the notice says so instead, as does a mail that's still waiting."
- Seen: under the "Canceled" notice is a green one, "You have a place: Lathe 1 on Tue, Mar 2, 9:00–11:00 am. Please cancel it if you can't come." Cy has no booking left, and Di has the lathe.
- It's the same if, at 9:40, the shift is canceled, Lathe 1 is retired, Cy's rating is removed, or Cy ends the booking. So Cy can be told to come to a shop with no supervisor.
- By mail: the relay goes down at 8:50 on Tuesday, and Ann then cancels. The supervisor ends Cy's booking at 9:35, and the relay comes back. Cy is sent "Canceled", and after it "You have a place", with the same machine and time.

**2. A mail's losses aren't earliest first when they include both a booking and a request.** This is minor, since nothing is left out.
- Input: post a shift for Friday, 9:00–1:00. Cy reserves Lathe 1 for Friday 9:00–11:00, and waits for it for Tuesday 9:00–11:00. The supervisor retires Lathe 1.
- Right: Tuesday's line comes first. NOTES.md: "with all that they lost and why, earliest first".
- Seen: "Canceled: Lathe 1 on Fri, Mar 5", and then "Request closed: Lathe 1 on Tue, Mar 2".

### For the owner to decide
I saw each of these. Most follow from what README.md or NOTES.md says, but they could hurt someone.
- **The waiting list can undo a supervisor's attempt to make room.** Cy waits for Lathe 2 for 9:00–11:00. To lower the shift to 3 points, the supervisor first has to cancel a booking, and cancels Ann's. Cy is booked at once, so the lower figure is still refused, and Ann has lost her place for nothing. The way round is to remove the requests first, which the refusal doesn't say.
- **A booking that's ended just as it's moved can stay.** At 10:10, Ann's "End the booking" arrives just after her move to Lathe 2. She's told "That booking is already over.", and still has Lathe 2 until 11:00, which her page does show. At 9:10 the same race ends the booking. This bears on the open question in NOTES.md.
- **A wrong time zone drops requests with no notice.** At 9:00 on Monday, Cy waits for 11:00 that day. The zone is set to Moscow and straight back to UTC. The request is gone, and Cy isn't told.
- **A wrong time zone can close the shop for the day.** Once a booking has begun, setting Tokyo at 9:40 and going straight back to UTC leaves 2:00 pm refused as "already passed".
- **If the server's clock is set back, a student who isn't rated can hold a machine.** Ann's rating was removed at noon, and the clock was set back four hours. Her 9:00 booking was upcoming again.
- **One student can book enough that their rating can't be removed.** With 10,192 half-hour bookings on one lathe, both that and retiring the lathe were refused with "the request is too large". Disabling the account worked.
- **A student who is made a supervisor keeps bookings that can't be rerated.** They can only be canceled.
- **Anyone who joins sees the load before they're rated,** and so the points of someone who is alone at a machine.
- **A past half hour with no bookings can be given new points.** At 10:10, change a 9:00 shift of 6 points to start at 10:00, and then at 9:00 with 2 points. It now shows 2 for 9:00–10:00, though rule 10 says that those never change.

### Also tried, with nothing wrong
- The built server, with 4,000 random reservations, waits, cancellations, moves and sign-offs from eight callers at once, and four kills. After every hundred, the loads, clashes, points and notices were checked by a separate script.
- A mail relay that defers one student and refuses another, and a reason with line breaks, HTML and emoji. The other students' mail went at once, and the deferred one five minutes later.
- A day with 2,500 requests, on which a move, a cancellation and canceling the shift each took under 0.1 s. A promotion with 10,192 bookings took 0.5 s. I didn't rebuild README.md's worst case for the list.
- On the page: a move with a lost reply, a repeat or no network; dialogs left open while others change the shift, the rating or the list behind them; the reserving and moving dialogs at 320 pixels; years 1 and 9999; a student at a supervisor's address; and joining with an address that has been invited.

### What's called proved
Two slips, planted in a copy, still passed `stet prove`: reserving withdrew all of the student's requests that day, and the waiting list didn't run after a student's change. README.md called both rules proved, and now says which part is. It also now says that a time zone can drop a request with no notice, and that giving out roles is only tested.
