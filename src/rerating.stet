// What a change of rating does to a day's sheet.
must only panic explicitly

import time { Date }
import ../share/shop_time { ShopTime, Slot }
import ../share/skills { Kind, Points }
import ./sheet { Booking, Sheet, is_ended }

// From `now` on, a student takes `points` on one kind of machine. With none, they may not use it.
pub data Rerating { student_id: Text, kind: Kind, points: Points?, now: ShopTime }

// It reaches a booking that's under way only to end it or to raise its points.
pub fn Rerating.affects(self, day: Date, booking: Booking) -> Bool {
  claim result
    == (booking.student_id == @student_id
      and booking.kind == @kind
      and (day > @now.day
        or (day == @now.day and booking.period.from > @now.slot)
        or (day == @now.day
          and booking.period.has(@now.slot)
          and not (@points is some(points) and points <= booking.points))))

  if not @is_about(booking) or @now.is_after(day, booking.period) { return false }
  points = @points else return true
  points > booking.points or @now.is_before(day, booking.period)
}

pub fn Rerating.is_about(self, booking: Booking) -> Bool {
  booking.student_id == @student_id and booking.kind == @kind
}

// Whether this booking of the sheet's would be lost, or the rest of it if it's under way. It's far
// cheaper to ask than `applied` is.
pub fn Rerating.cancels(self, day: Date, sheet: Sheet, booking: Booking) -> Bool {
  if not @affects(day, booking) { return false }
  points = @points else return true
  not sheet.can_spare(booking, points, @now.slots_over(day))
}

// Gives each booking that's affected its new points, and ends those that then wouldn't fit. If that
// cuts one in two, its second part is `rest_id`.
pub fn Rerating.applied(self, day: Date, sheet: Sheet, rest_id: Str) -> Sheet {
  proved require not sheet.bookings.has(rest_id)
  claim identical(result.shifts, sheet.shifts)
  claim @is_applied(day, sheet, result)

  slot = @now.slots_over(day)
  var changed = copy sheet
  for id, booking in sheet.bookings {
    invariant identical(changed.shifts, sheet.shifts)
    invariant every other: Text {
      if not sheet.bookings.has(other) and changed.bookings.get(other) is some(added) {
        other == rest_id and @is_repriced_rest(day, sheet, added)
      }
    }

    // Only one booking can be under way, so `rest_id` is free until its turn.
    invariant every other, was in sheet.bookings {
      if _rest.has(other)
          and was.student_id == @student_id
          and was.period.from < slot < was.period.to {
        not changed.bookings.has(rest_id)
      }
    }

    invariant every other, was in sheet.bookings {
      now = changed.bookings.get(other)
      if _rest.has(other) {
        now == was
      } else {
        @is_fair(day, sheet, was, now)
          and if @cuts(day, sheet, was) {
            changed.bookings.get(rest_id) is some(rest) and rest.carries_on(was, slot)
          }
      }
    }

    // A student's bookings never overlap, so what happens to one makes no room for another.
    invariant every other, was in sheet.bookings {
      if _rest.has(other) and was.student_id == @student_id {
        every time in was.period.from..was.period.to { changed.load(time) == sheet.load(time) }
      }
    }

    if not @affects(day, booking) { continue }
    spec earlier = changed
    changed = if @points is some(points) {
      changed.repriced(id, points, slot, rest_id)
    } else {
      changed.ending(id, slot)
    }

    // Only this booking's half hours have a new load, and its student has no other in those.
    prove every time: Slot {
      booking.period.has(time) or changed.load(time) == earlier.load(time)
    }

    prove every other, was in sheet.bookings {
      other == id or was.student_id != @student_id or not was.period.overlaps(booking.period)
    }
  }

  changed
}

// Each booking has been treated fairly, and the only new one is the rest of one that was cut.
pub spec fn Rerating.is_applied(self, day: Date, before: Sheet, after: Sheet) -> Bool {
  opaque

  every id: Text {
    now = after.bookings.get(id)
    if before.bookings.get(id) is some(was) {
      @is_fair(day, before, was, now)
        and if @cuts(day, before, was) { after.has_repriced_rest_of(was, @now.slots_over(day)) }
    } else {
      if now is some(added) { @is_repriced_rest(day, before, added) }
    }
  }
}

// A booking is only added if one that's under way took too few points.
pub proof fn Rerating.adds_only_for_short(self, day: Date, before: Sheet, after: Sheet, id: Text) {
  require @is_applied(day, before, after)
  claim if after.bookings.has(id) and not before.bookings.has(id) {
    day == @now.day and any whole_id: Text {
      before.bookings.get(whole_id) is some(whole)
        and @is_about(whole)
        and whole.period.has(@now.slot)
        and @points is some(points)
        and whole.points < points
    }
  }
}

// Any other booking is left as it was. One that's affected is kept at the new points if its shift
// can spare them. It's only lost if those are more than it had, so a promotion never costs anyone a
// booking. Either way, its half hours that are over stay as they were.
spec fn Rerating.is_fair(self, day: Date, sheet: Sheet, was: Booking, now: Booking?) -> Bool {
  if not @affects(day, was) { return now == was }
  slot = @now.slots_over(day)
  points = @points else return is_ended(was, now, slot)
  if slot <= was.period.from and sheet.can_spare(was, points, slot) {
    return now == Booking { ..was, points }
  }

  is_ended(was, now, slot) and points > was.points
}

// Whether this booking of the sheet's is kept, but in two parts, since some of it is over.
spec fn Rerating.cuts(self, day: Date, sheet: Sheet, was: Booking) -> Bool {
  @affects(day, was) and not @cancels(day, sheet, was) and was.period.from < @now.slots_over(day)
}

// Whether a new booking is the rest of one of the sheet's that was under way, at the new points.
spec fn Rerating.is_repriced_rest(self, day: Date, sheet: Sheet, added: Booking) -> Bool {
  @is_about(added)
    and added.points == @points
    and ShopTime { day, slot: added.period.from } == @now
    and sheet.has_cheaper_whole_of(added, @now.slots_over(day))
}
