# Notes

## Rules that must always hold
Attention

1. The attention booked at any moment never exceeds the shift's points for that moment, even when machines stand idle.
2. Every booking lies within one shift, and no two shifts overlap.
3. No machine has two students at once, and no student has two machines at once.
4. A booking takes the points of its student's rating on that kind of machine, or more if they were promoted after it began. Nobody reserves a kind that they aren't rated on, or a machine that's out of service.

Ratings

5. Only a supervisor can change a rating, and never their own.
6. A promotion frees points in that student's future bookings on that kind of machine alone, and cancels nothing. Once a sign-off is saved, its student holds no machine of that kind, from the present half hour on, without a rating or at fewer points than the rating takes. It ends only the bookings that no longer fit.

Who may do and see what

7. Only a supervisor can change the machines, the shifts or the shop's time zone, or move a booking.
8. A student reserves and waits only for themselves, and cancels or withdraws only their own bookings and requests. A supervisor can cancel or remove anyone's.
9. A visitor sees nothing but the sign-in form. A supervisor sees every booking, request and rating. An admin is a supervisor who also gives out roles.
10. A student sees the shifts, the machines, when each is taken and the total attention booked. They're never shown who else has booked or is waiting, whose place they got, or anyone else's rating, sign-offs or email address.
11. Students can tell any two machines apart on the sheet.

The clock

12. Nobody can reserve a half hour that's over, or change what was booked in one or the points that it had, though an empty one loses its points if it's taken out of its shift.
13. Once the sheet has a booking that has begun, no change turns the shop's clock back. None ever puts it forward into or past a booking, or lets students book more than the supervisor last offered for that time.

The waiting list, moves and notices

14. After every change, no waiting request could be booked as things stand, and none has been booked ahead of an older one that fitted.
15. The list books a student only for what they themselves asked, and just once. It keeps every rule that reserving does, and alters no other booking.
16. A move costs nobody any time at a machine, and alters nobody else's booking.
17. A student is told whenever the list books them, their booking is moved, or someone else's decision costs them a request or any part of a booking. No notice or newly sent mail tells them that they have a place that's been canceled, and their mails about bookings and requests go out in the order of their changes.

## Other rules that a user would notice
Time
- Shifts and bookings start and end on the hour or the half hour, within one day. The half hour that's under way isn't over, so a student can walk in and reserve it, and ending a booking frees it. Whatever ends, moves or changes a booking or a shift partway leaves the earlier half hours on the sheet as they were.
- All times are on the shop's clock, which starts as UTC. A new time zone leaves shifts and bookings at the same times on that clock. If it turns the clock back, each half hour that's no longer over has its shift's latest points, or no shift if that was canceled. Where rule 13 forbids that, and through the hour that's repeated when daylight saving time ends, the clock stands still, and the sheet says so.

Ratings and people
- A lowered rating gives its new points to the student's future bookings on that kind, and to the rest of one that's under way, unless that already takes at least as many. Each goes on if it fits in every half hour, as a second booking if any of it is over. If it doesn't fit, or the rating is removed, it's ended. A sign-off says all this first, and asks again if it changes.
- A promotion leaves a booking that's under way alone. If that takes fewer points than even the new rating does, as after an earlier release lowered a rating, it's treated as for a lowered rating.
- Only students are rated, reserve machines or wait for them. One who is made a supervisor keeps their bookings, with their machines and points, and those can be canceled but not rerated. A call of theirs that's under way just then may still leave them a new booking or request.
- A student's time so far on a kind of machine is their booked half hours that are over. Attendance isn't taken.

Shifts and machines
- A shift can be posted for up to 26 weeks in a row. If one week clashes, none is posted. After that, each week is changed by itself. Two supervisors who are on at once post one shift with both people's points.
- A shift can't be shortened past its bookings, or given fewer points than are booked in a half hour that isn't over. One that's over can't be posted or changed.
- New points for a shift apply from the present half hour on. The sheet shows each half hour against its own figure, and the list of shifts shows the peak against that half hour's.
- Canceling a shift, retiring a machine or disabling an account cancels the bookings that depended on it. A machine that's out of service loses only those before the day that it's due back.
- A retired machine leaves the sheet, except on days when it was used. A machine's kind can't be changed.
- A machine's new or changed name is refused if another has it. Case doesn't count, nor do characters that don't show, and any run of spaces, of any kind, counts as one. A pair that's already saved stays until either is renamed.

The sheet
- It shows each machine's whole name, on several lines if need be, down to 320 pixels wide.
- It opens at the next day with a shift that isn't over. Unless a day was chosen, it follows that day while it's open, but never under a dialog, and it stays on a day that had a shift until midnight. A reload, or the link to the sheet, opens it afresh.

The waiting list
- Where a machine is taken or attention is short, the sheet offers to wait, also from a taken half hour. A request names a period, and either that machine or any of its kind. It holds no machine and no points, and never blocks a reservation or a supervisor's decision, or makes one ask again.
- The student must be rated on that kind, and a named machine must be in service that day. The period must lie in one shift, mustn't have begun, and mustn't overlap their own bookings or requests. A refusal says why.
- A student may have five requests waiting. One that already fits is simply reserved, with no notice or mail, even if they have five.
- A request that doesn't fit is passed over, and keeps its place, as it does under a lowered rating. It gets its whole period or nothing, at the student's rating then, and is an ordinary booking from then on. "Any" takes the first machine in the sheet's order that's in service and free throughout.
- Reserving a period that overlaps one's own request withdraws it, and the page says so first.
- A request lapses without a notice when its period begins, even if a new time zone is what brought that time on. Turning the clock back doesn't revive it.
- A request is closed when its shift is canceled or no longer covers it, its named machine is retired or out of service that day, or its student loses that rating, is disabled or becomes a supervisor.
- A student sees their requests with their bookings, and under the shift on the sheet. Each says whether it's waiting for a machine, supervision or both, and how many older requests overlap its period, on any kind of machine. A supervisor sees each shift's list under it, oldest first, with names, machines, periods and points.

Moving a booking
- A supervisor moves a booking that isn't over from its dialog on the sheet. They're offered the other machines of its kind that are in service that day and free for what's left of it, in the sheet's order. A move to any other is refused, with the reason.
- It keeps its student, its period and its points, even if the student has been promoted since it began, and so needs no spare attention. If any of it is over, the rest goes on as a second booking.

Notices and mail
- Each thing that rule 17 tells a student is one notice, which stays on every screen until they dismiss it. With several, one click dismisses all that were shown, and no others.
- A notice gives the machine, the time and why, with the supervisor's reason if they gave one for canceling, removing or moving. A place from the list asks the student to cancel if they can't come. A move names both machines and the time that moved, even to a supervisor who moved their own booking.
- A notice that gave a place, from the list or by a move, later says what became of it. If the booking is moved, it says that. If it's canceled or cut short, however and whenever, even after a move, it says "canceled", and reserving that time again doesn't change that. A booking that carries on under a new rating, or runs to its end, isn't canceled. The notice isn't mailed again, but a mail that's still waiting says the same.
- One change sends each student one mail of its notices: their lost bookings, then their closed requests, and then all that they gained, each kind earliest first. It leaves out the notices that they've dismissed by the time it's sent, and isn't sent if that's all of them.
- A student's mail waits for their earlier ones, across a restart too, and never for another student's. One that's dismissed, refused for good or given up holds up no later one.
