// What a change of rating does to a day's sheet.
must only panic explicitly

import time { Date }
import ../share/shop_time { ShopTime, Slot }
import ../share/skills { Kind, Points }
import ./sheet { Booking, Sheet }

// From `now` on, a student takes `points` on one kind of machine. With none, they may not use it.
pub data Rerating { student_id: Text, kind: Kind, points: Points?, now: ShopTime }

pub fn Rerating.affects(self, day: Date, booking: Booking) -> Bool {
  claim result
    == (booking.student_id == @student_id
      and booking.kind == @kind
      and (day > @now.day or (day == @now.day and booking.period.from > @now.slot)))

  booking.student_id == @student_id
    and booking.kind == @kind
    and @now.is_before(day, booking.period)
}

// Whether this booking of the sheet's would be lost. It's far cheaper to ask than `applied` is.
pub fn Rerating.cancels(self, day: Date, sheet: Sheet, booking: Booking) -> Bool {
  if not @affects(day, booking) { return false }
  points = @points else return true
  not sheet.can_spare(booking, points)
}

// Gives each booking that's affected its new points, and removes those that then wouldn't fit.
pub fn Rerating.applied(self, day: Date, sheet: Sheet) -> Sheet {
  claim identical(result.shifts, sheet.shifts)
  claim every id, _ in result.bookings { sheet.bookings.has(id) }
  claim every id, booking in sheet.bookings {
    @is_fair(day, sheet, booking, result.bookings.get(id))
  }

  claim every id, booking in sheet.bookings {
    result.bookings.has(id) != @cancels(day, sheet, booking)
  }

  var changed = copy sheet
  for id, booking in sheet.bookings {
    invariant identical(changed.shifts, sheet.shifts)
    invariant every other, _ in changed.bookings { sheet.bookings.has(other) }
    invariant every other, was in sheet.bookings {
      now = changed.bookings.get(other)
      if _rest.has(other) { now == was } else { @is_fair(day, sheet, was, now) }
    }

    // A student's bookings never overlap, so what happens to one makes no room for another.
    invariant every other, was in sheet.bookings {
      if _rest.has(other) and was.student_id == @student_id {
        every slot in was.period.from..was.period.to { changed.load(slot) == sheet.load(slot) }
      }
    }

    if not @affects(day, booking) { continue }
    changed = if @points is some(points) {
      changed.repriced(id, points)
    } else {
      changed.without_booking(id)
    }
  }

  changed
}

// Any other booking is left as it was. One that's affected is kept at the new points if its shift
// can spare them. It's only lost if those are more than it had, so a promotion never costs anyone a
// booking.
pub spec fn Rerating.is_fair(self, day: Date, sheet: Sheet, was: Booking, now: Booking?) -> Bool {
  if not @affects(day, was) { return now == was }
  points = @points else return now is none
  if sheet.can_spare(was, points) { return now == Booking { ..was, points } }
  now is none and points > was.points
}
