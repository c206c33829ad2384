# Notes

## Open questions
- An earlier release saved a shift that was canceled partway just like one that ran to its end. If the clock is turned back over one after the upgrade, those half hours come back, and it has to be canceled again. Should every such shift be dropped instead? That would lose the ones that weren't canceled, so they're kept.
- Should letters that look alike, such as a Latin and a Cyrillic "a", count as one in a machine's name? The ticket names only spaces, so they don't.

## Rules that must always hold
Attention
1. The attention booked at any moment never exceeds the shift's points for that moment, even when machines stand idle. No change of time zone lets students book more than the supervisor last offered for that time.
2. Every booking lies within one shift, and no two shifts overlap.
3. No machine has two students at once, and no student has two machines at once.
4. A booking takes the points of its student's rating on that kind of machine, or more if they were promoted after it began. Nobody reserves a kind that they aren't rated on, or a machine that's out of service.

Ratings

5. Only a supervisor can change a rating, and never their own.
6. A promotion frees points in that student's future bookings on that kind of machine alone, and cancels nothing. Once a sign-off is saved, its student holds no machine of that kind, from the present half hour on, without a rating or at fewer points than the rating takes. It ends only the bookings that no longer fit.

Who may do what

7. Only a supervisor can change the machines, the shifts or the shop's time zone.
8. A student reserves and waits only for themselves, and cancels or withdraws only their own bookings and requests. A supervisor can cancel or remove anyone's.
9. Nobody loses a request, or any part of a booking, to someone else's decision without being told. No notice or newly sent mail tells a student that they have a place that's been canceled, and their mails about bookings and requests go out in the order of their changes.
10. Nobody can reserve a half hour that's over, or change what was booked in one or the points that it had, though an empty one loses its points if it's taken out of its shift. Once the sheet has a booking that has begun, no change turns the shop's clock back. None ever puts it forward into a booking.

Who may see what

11. A visitor sees nothing but the sign-in form.
12. A student sees the shifts, the machines, when each is taken and the total attention booked. They're never shown who else has booked or is waiting, whose place they got, or anyone else's rating, sign-offs or email address.
13. A supervisor sees every booking, request and rating. An admin is a supervisor who also gives out roles.

The waiting list

14. After every change, no waiting request could be booked as things stand, and none has been booked ahead of an older one that fitted.
15. The list books a student only for what they themselves asked, just once, and tells them. It keeps every rule that reserving does, and alters no other booking.

Moving a booking

16. A move costs nobody any time at a machine, and alters nobody else's booking.
17. Only a supervisor can move a booking, and its student is always told.

The sheet

18. Students can tell any two machines apart on the sheet.

## Other rules that a user would notice
- Shifts and bookings start and end on the hour or the half hour, within one day.
- All times are on the shop's clock, whose time zone a supervisor sets. It starts as UTC. Setting it leaves shifts and bookings at the same times on that clock, and is refused if the clock would jump into or past a booking. When daylight saving time ends, the clock stands still through the hour that's repeated.
- Until the sheet has a booking that has begun, a new time zone can turn the clock back. After that the clock stands still until the new zone catches up, and the sheet says so.
- When the clock goes back, each half hour that's no longer over has its shift's latest points, or no shift if that was canceled. Those that are still over stay as they were.
- A beginner takes 3 points, an improving student 2 and a practiced student 1. Anyone can create an account, so the first rating is how a supervisor lets a student onto a kind of machine.
- Nothing limits how much one student books.
- When two supervisors are on at once, they post one shift with both people's points.
- A student who is made a supervisor keeps their bookings, but not their requests. The bookings hold their machines and points, and can be canceled but not rerated. A call of theirs that's under way just then may still go through, and so leave them a new booking or request.
- Anyone with an account sees the load, even though that can give away the rating of someone who is alone at a machine.
- The half hour that's under way can still be reserved, so a student can walk in.
- Ending a booking that's under way frees the present half hour too. The half hours before it stay on the sheet.
- A lowered rating keeps the future bookings that fit, at the new points, and cancels the rest.
- It reaches the booking that's under way too, from the present half hour on, unless that already takes at least the new points. If the rest fits in every half hour, it goes on at those points, as a second booking if any of it is over. If it doesn't fit, or the rating is removed, it's ended.
- A sign-off says first what will happen to those bookings, and asks again if that changes.
- A promotion leaves a booking that's under way alone. The exception is one that takes fewer points than even the new rating does, as after an earlier release lowered a rating. Rule 6 has that raised or ended, as for a lowered rating.
- A shift can't be shortened past its bookings, or given fewer points than are booked in a half hour that isn't over. One that's over can't be posted or changed.
- New points for a shift that's under way apply from the present half hour on, and cost nobody a booking. The sheet then shows each half hour against its own figure, and the list of shifts shows the peak against that half hour's.
- A shift can be posted for up to 26 weeks in a row. If one week clashes, none is posted. After that, each week is changed by itself.
- Canceling a shift, taking a machine out of service, retiring one or disabling an account cancels the bookings that depended on it. A shift that's canceled partway keeps its half hours that are over.
- A machine that's out of service loses only the bookings before the day that it's due back. A retired one leaves the sheet, except on days when it was used. A machine's kind can't be changed.
- A new or changed name is refused if another machine has it. Case doesn't count, nor do characters that don't show, and any run of spaces, of any kind, counts as one. A pair that's already saved stays until either is renamed.
- A student gets a notice for each booking that they lose, which stays on every screen until they dismiss it. With several, one click dismisses all that were shown, and no others.
- One change sends each student one email, with their lost bookings, then their closed requests, and then all that they gained. Each kind is earliest first, and says why. If it has to wait, it leaves out the notices that they've dismissed by then, and isn't sent if that's all of them.
- A student's mail waits for their earlier ones, across a restart too, and never for another student's. One that's dismissed, refused for good or given up holds up no later one.
- Supervisors don't reserve machines or wait for them, and only students are rated.
- A student's time so far on a kind of machine is their booked half hours that are over. Attendance isn't taken.
- The sheet shows each machine's whole name, on several lines if need be, down to 320 pixels wide.
- The sheet opens at the next day with a shift that isn't over. Unless a day was chosen, it follows that day while it's open, but never under a dialog, and it stays on a day that had a shift until midnight. A reload, or the link to the sheet, opens it afresh.

The waiting list
- Where a machine is taken or attention is short, the sheet offers to wait, also from a taken half hour. A request names a period, and either that machine or any of its kind. It holds no machine and no points, and stops nobody from reserving.
- The student must be rated on that kind, and a named machine must be in service that day. The period must lie in one shift, mustn't have begun, and mustn't overlap their own bookings or requests. A refusal says why.
- A student may have five requests waiting. One that already fits is simply reserved, with no notice or mail, even if they have five.
- Whatever change lets a request fit also books it, oldest first. One that doesn't fit is passed over, and keeps its place.
- It gets its whole period or nothing, at the student's rating then. "Any" takes the first machine in the sheet's order that's in service and free throughout. It then leaves the list for good, and is an ordinary booking.
- The student gets a mail and a notice of the good news, which give the machine and time, and ask them to cancel if they can't come. Once that booking is canceled or cut short, however and whenever, the notice says that it has since been canceled, as does a mail that's still waiting. Reserving that time again doesn't change that. One that carries on under a new rating, or runs to its end, isn't canceled.
- A student can withdraw their own request. Reserving a period that overlaps it withdraws it too, and the page says so first.
- A request lapses without a notice when its period begins, even if a new time zone is what brought that time on. Turning the clock back doesn't revive it.
- A supervisor can remove anyone's request, with an optional reason. It's closed when its shift is canceled or no longer covers it, its named machine is retired or out of service that day, or its student loses that rating, is disabled or becomes a supervisor. Either way the student is told why, by notice and mail. With a lowered rating it keeps its place.
- Requests never block a supervisor's decision, or make it ask again.
- A student sees their requests with their bookings, and under the shift on the sheet. Each says whether it's waiting for a machine, supervision or both, and how many older requests overlap its period, on any kind of machine. A supervisor sees each shift's list under it, oldest first, with names, machines, periods and points.

Moving a booking
- A supervisor can move a booking that isn't over from its dialog on the sheet, with an optional reason. They're offered the other machines of its kind that are in service that day and free for it, in the sheet's order. A move to any other is refused, with the reason.
- It keeps its student, its period and its points, even if the student has been promoted since it began. It needs no spare attention, and the waiting list can have the old machine at once.
- If any of it is over, that part stays on the old machine, and the rest goes on as a second booking. The new machine only has to be free for the rest.
- Each move gives its student one notice and one mail, with both machines, the time that moved and the reason. That includes a supervisor who moves a booking of their own.
- An earlier notice that gave them the old machine then says that they had a place there, and that it has since been moved. It isn't mailed again, but a mail that's still waiting says the same. Once a moved booking is canceled or ended early, every notice and waiting mail that gave it says that instead.
