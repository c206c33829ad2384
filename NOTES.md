# Notes

## Open questions
The brief is silent on these. Each has the answer that the app gives today.

- **What happens when a rating is lowered?** Its future bookings take more points, and might no longer fit. Those that fit are kept at the new points, and the rest are canceled. The supervisor sees which before saving, and the student is told.
- **May a student who hasn't been rated reserve?** No. Anyone can create an account, so the first rating is how the supervisor lets a student onto a kind of machine.
- **Does a new rating change a booking that's under way?** No, whether it's higher or lower. "Future" means that it hasn't begun. The supervisor can end such a booking.
- **What if a new time zone would turn the shop's clock back?** Until the first booking begins, it goes back, since a new shop starts in UTC. After that it stands still until the new zone catches up, so what's over stays over. A zone that's set too far east by mistake therefore costs the hours that it skipped.
- **Can two supervisors be on at once?** Shifts never overlap, so post one shift with both people's points.
- **How many points is "several"?** A beginner takes 3, an improving student 2 and a practiced student 1.

## Rules that must always hold
Attention
1. The attention booked at any moment never exceeds the shift's points, even when machines stand idle.
2. Every booking lies within one shift, and no two shifts overlap.
3. No machine has two students at once, and no student has two machines at once.
4. A booking takes the points of its student's rating on that kind of machine, as that was when it began. Nobody reserves a kind that they aren't rated on, or a machine that's out of service.

Ratings

5. Only a supervisor can change a rating, and never their own.
6. A promotion frees points in that student's future bookings on that kind of machine alone, and cancels nothing. A lowered rating cancels only those that no longer fit.

Who may do what

7. Only a supervisor can change the machines, the shifts or the shop's time zone.
8. A student reserves only for themselves, and cancels only their own bookings. A supervisor can cancel anyone's.
9. Nobody loses a booking to someone else's decision without being told.
10. Nobody can reserve a half hour that's over, or change what was booked in one. Once a booking has begun, the shop's clock never goes back. No change puts it forward into a booking.

Who may see what

11. A visitor sees nothing but the sign-in form.
12. A student sees the shifts, the machines, when each is taken and the total attention booked. They're never shown who else has booked, or anyone else's rating, sign-offs or email address.
13. A supervisor sees every booking and rating. An admin is a supervisor who also gives out roles.

## Other rules that a user would notice
- Shifts and bookings start and end on the hour or the half hour, within one day.
- All times are on the shop's clock, whose time zone a supervisor sets. It starts as UTC. Setting it leaves shifts and bookings at the same times on that clock. When daylight saving time ends, the clock stands still through the hour that's repeated.
- The half hour that's under way can still be reserved, so a student can walk in.
- Ending a booking that's under way frees the present half hour too. The half hours before it stay on the sheet.
- A shift can't be shortened past its bookings, or given fewer points than are booked. One that's over can't be posted or changed.
- A shift can be posted for up to 26 weeks in a row. If one week clashes, none is posted. After that, each week is changed by itself.
- Canceling a shift, taking a machine out of service, retiring one or disabling an account cancels the bookings that depended on it. A shift that's canceled partway keeps its half hours that are over.
- A machine that's out of service loses only the bookings before the day that it's due back. A retired one leaves the sheet, except on days when it was used. No two machines have the same name, and a machine's kind can't be changed.
- A student who loses a booking gets an email, and a notice that stays on every screen until they dismiss it.
- Supervisors don't reserve machines, and only students are rated. A student who is made a supervisor keeps the bookings that they had.
- A student's time so far on a kind of machine is their booked half hours that are over. Attendance isn't taken.
- The sheet opens at the next day with a shift that isn't over.
