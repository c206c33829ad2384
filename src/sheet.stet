// One day's booking sheet: its shifts, and the bookings in them. It's saved as one row, so the
// rules about attention are a `where` on its type, and no code can make a sheet that breaks them.
must only panic explicitly

import ../share/shop_time { Period, Slot }
import ../share/skills { Kind, Points }

pub type ShiftTitle = Text where it.char_count() <= 60, "Keep the title to 60 characters."

// `earlier_points` goes by slot, and has those that were over when the shift was last changed.
// `points` is for all the others, so ask `points_at` about any one half hour. A canceled shift has
// only the `hours` that were over by then.
pub data Shift {
  hours: Period,
  points: Points,
  title: ShiftTitle = "",
  earlier_points: List<Points> = [],
  is_canceled: Bool = false,
}

pub fn Shift.points_at(self, slot: Int) -> Points { @earlier_points.get(slot) else @points }

// Whether this half hour, if the shift has it, has the latest points and hasn't been canceled.
pub spec fn Shift.is_current_at(self, slot: Int) -> Bool {
  not @hours.has(slot) or (not @is_canceled and @points_at(slot) == @points)
}

// Returns `wanted`, except that this shift's half hours before `from` keep their points.
pub fn Shift.changed_to(self, wanted: Shift, from: Slot) -> Shift {
  claim result == Shift { ..wanted, earlier_points: result.earlier_points, is_canceled: false }
  claim every slot: Slot {
    result.points_at(slot)
      == if @hours.from <= slot < min(@hours.to, from) { @points_at(slot) } else { wanted.points }
  }

  earlier_points =
    List.filled_by(from, slot => if @hours.has(slot) { @points_at(slot) } else { wanted.points })
  Shift { ..wanted, earlier_points, is_canceled: false }
}

// Gives its latest points to the half hours from `from` until `to`.
fn Shift.reopened(self, from: Slot, to: Slot) -> Shift {
  claim result == Shift { ..self, earlier_points: result.earlier_points }
  claim every slot: Int {
    result.points_at(slot) == if from <= slot < to { @points } else { @points_at(slot) }
  }

  earlier_points = List.filled_by(@earlier_points.size, slot => {
    if from <= slot < to { @points } else { @points_at(slot) }
  })

  Shift { ..self, earlier_points }
}

// `points` is how much attention it takes, for as long as it lasts. `first_id` is the id that it
// was booked under, which both parts keep if it's cut in two. An earlier release's bookings have
// none.
pub data Booking {
  student_id: Text,
  machine_id: Text,
  kind: Kind,
  period: Period,
  points: Points,
  first_id: Text = "",
}

// Whether this is all that's left of `whole` from `slot` on, after it was cut there. Only its
// points may differ.
pub fn Booking.carries_on(self, whole: Booking, slot: Int) -> Bool {
  self == Booking { ..whole, period: @period, points: @points }
    and whole.period.from < slot
    and @period.from == slot
    and @period.to == whole.period.to
}

// Whether this is all of `whole` that isn't over at `slot`, on another machine and otherwise
// unchanged.
pub fn Booking.is_move_of(self, whole: Booking, slot: Int) -> Bool {
  self == Booking { ..whole, machine_id: @machine_id, period: @period }
    and @machine_id != whole.machine_id
    and @period.from == max(slot, whole.period.from)
    and @period.to == whole.period.to
}

// Both maps go by id.
pub data Sheet { shifts: Map<Text, Shift> = Map(), bookings: Map<Text, Booking> = Map() }
  where is_sound(shifts, bookings)

fn is_sound(shifts: Map<Text, Shift>, bookings: Map<Text, Booking>) -> Bool {
  are_apart(shifts)
    and are_in_shifts(bookings, shifts)
    and never_clash(bookings)
    and are_supervised(bookings, shifts)
}

// Every edit ends here, so each has to prove that the `where` will let it through.
fn sound_sheet(take shifts: Map<Text, Shift>, take bookings: Map<Text, Booking>) -> Sheet {
  proved require is_sound(shifts, bookings)

  // allow(slow-guard): a day has few bookings, and a second check of these rules is worth having.
  Sheet { shifts, bookings }
}

fn are_apart(shifts: Map<Text, Shift>) -> Bool {
  every id, shift in shifts {
    every other_id, other in shifts { id == other_id or not shift.hours.overlaps(other.hours) }
  }
}

fn are_in_shifts(bookings: Map<Text, Booking>, shifts: Map<Text, Shift>) -> Bool {
  every _, booking in bookings {
    any _, shift in shifts { shift.hours.covers(booking.period) }
  }
}

fn never_clash(bookings: Map<Text, Booking>) -> Bool {
  every id, booking in bookings {
    every other_id, other in bookings { id == other_id or not clash(booking, other) }
  }
}

fn clash(a: Booking, b: Booking) -> Bool {
  a.period.overlaps(b.period) and (a.machine_id == b.machine_id or a.student_id == b.student_id)
}

fn are_supervised(bookings: Map<Text, Booking>, shifts: Map<Text, Shift>) -> Bool {
  every _, shift in shifts {
    every slot in shift.hours.from..shift.hours.to {
      load_of(bookings, slot) <= shift.points_at(slot)
    }
  }
}

fn load_of(bookings: Map<Text, Booking>, slot: Int) -> Int {
  bookings.values().sum(booking => if booking.period.has(slot) { booking.points } else { 0 })
}

// The attention that's booked in this half hour.
pub fn Sheet.load(self, slot: Int) -> Int { load_of(@bookings, slot) }

spec fn share_of(booking: Booking, slot: Int) -> Int {
  if booking.period.has(slot) { booking.points } else { 0 }
}

// ## Reserving

// Why a sheet has no room for a booking.
pub type Obstacle =
  | outside_shifts
  | machine_taken(Period)
  | student_busy(Period)
  | short_of_attention(slot: Int, points_left: Int)

pub fn Sheet.obstacle(self, wanted: Booking) -> Obstacle? {
  // The type would be content with a sheet that refused everyone, so this says just when it
  // doesn't.
  claim (result is none) == @has_room_for(wanted)

  shift = @shift_covering(wanted.period) else return :outside_shifts
  for _, other in @bookings {
    if other.machine_id == wanted.machine_id and other.period.overlaps(wanted.period) {
      return :machine_taken(other.period)
    }
  }

  for _, other in @bookings {
    if other.student_id == wanted.student_id and other.period.overlaps(wanted.period) {
      return :student_busy(other.period)
    }
  }

  for slot in wanted.period.from..wanted.period.to {
    points_left = shift.points_at(slot) - @load(slot)
    if points_left < wanted.points { return :short_of_attention(slot, points_left) }
  }

  none
}

pub spec fn Sheet.has_room_for(self, wanted: Booking) -> Bool {
  (every _, other in @bookings { not clash(other, wanted) }) and any _, shift in @shifts {
    shift.hours.covers(wanted.period) and every slot in wanted.period.from..wanted.period.to {
      @load(slot) + wanted.points <= shift.points_at(slot)
    }
  }
}

// Whether it has the same shifts as `other`, and at least its bookings and its load.
pub spec fn Sheet.is_fuller_than(self, other: Sheet) -> Bool {
  identical(@shifts, other.shifts)
    and (every id, booking in other.bookings { @bookings.get(id) == booking })
    and every slot: Slot { @load(slot) >= other.load(slot) }
}

pub fn Sheet.is_free(self, machine_id: Str, period: Period) -> Bool {
  every _, other in @bookings {
    other.machine_id != machine_id or not other.period.overlaps(period)
  }
}

pub fn Sheet.has_attention_for(self, period: Period, points: Points) -> Bool {
  shift = @shift_covering(period) else return false
  every slot in period.from..period.to { @load(slot) + points <= shift.points_at(slot) }
}

pub fn Sheet.shift_covering(self, period: Period) -> Shift? {
  for _, shift in @shifts {
    if shift.hours.covers(period) { return shift }
  }

  none
}

// Adds a booking, in place of any that has this id, or fails with what's in its way.
pub fn Sheet.with_booking(self, id: Str, booking: Booking) -> Sheet fails Obstacle {
  claim succeeds == @without_booking(id).has_room_for(booking)
  claim if succeeds {
    identical(result.shifts, @shifts) and result.bookings.get(id) == booking
  }

  claim if succeeds {
    every other: Text {
      other == id or result.bookings.get(other) == @bookings.get(other)
    }
  }

  claim if succeeds {
    every slot: Slot {
      result.load(slot) == @without_booking(id).load(slot) + share_of(booking, slot)
    }
  }

  rest = @without_booking(id)
  if rest.obstacle(booking) is some(obstacle) { fail obstacle }
  var bookings = copy rest.bookings
  bookings[id] = booking
  sound_sheet(@shifts, bookings)
}

pub fn Sheet.without_booking(self, id: Str) -> Sheet {
  claim identical(result.shifts, @shifts) and not result.bookings.has(id)
  claim every other: Text {
    other == id or result.bookings.get(other) == @bookings.get(other)
  }

  claim if @bookings.get(id) is some(was) {
    every slot: Slot { result.load(slot) == @load(slot) - share_of(was, slot) }
  } else {
    identical(result, self)
  }

  var bookings = copy @bookings
  _ = bookings.swap_remove(id)
  sound_sheet(copy @shifts, bookings)
}

// Frees whatever a booking holds from `slot` on. If that's all of it, it's removed.
pub fn Sheet.ending(self, id: Str, slot: Slot) -> Sheet {
  claim identical(result.shifts, @shifts)
  claim every other: Text {
    other == id or result.bookings.get(other) == @bookings.get(other)
  }

  claim if result.bookings.get(id) is some(kept) { kept.period.to <= slot }
  claim is_ended(@bookings.get(id), result.bookings.get(id), slot)
  claim if @bookings.get(id) is some(was) {
    every other: Slot {
      result.load(other) == @load(other) - if other < slot { 0 } else { share_of(was, other) }
    }
  }

  booking = @bookings.get(id) else return self
  if slot <= booking.period.from { return @without_booking(id) }
  period = Period { from: booking.period.from, to: min(slot, booking.period.to) }
  var bookings = copy @bookings
  bookings[id] = Booking { ..booking, period }
  sound_sheet(copy @shifts, bookings)
}

// The half hours before `slot` stay, just as they were booked, and no others do.
pub spec fn is_ended(before: Booking?, after: Booking?, slot: Int) -> Bool {
  was = before else return after is none
  if slot <= was.period.from { return after is none }
  after is some(kept)
    and kept == Booking { ..was, period: kept.period }
    and kept.period.from == was.period.from
    and kept.period.to == min(was.period.to, slot)
}

// Changes a booking's points from `slot` on, or ends it there if its shift can't spare that many.
// If it began earlier, those half hours stay as they were, and the rest is booked as `rest_id`.
pub fn Sheet.repriced(self, id: Str, points: Points, slot: Slot, rest_id: Str) -> Sheet {
  proved require @bookings.get(id) is some(was)
    and slot < was.period.to
    and (slot <= was.period.from or not @bookings.has(rest_id))

  claim identical(result.shifts, @shifts)
  claim if @bookings.get(id) is some(was) {
    if slot <= was.period.from and @can_spare(was, points, slot) {
      result.bookings.get(id) == Booking { ..was, points }
    } else {
      is_ended(was, result.bookings.get(id), slot)
    }
  }

  claim every other: Text {
    if other == rest_id
        and @bookings.get(id) is some(was)
        and was.period.from < slot
        and @can_spare(was, points, slot) {
      result.bookings.get(other) is some(rest)
        and rest.carries_on(was, slot)
        and rest.points == points
    } else {
      other == id or result.bookings.get(other) == @bookings.get(other)
    }
  }

  claim if @bookings.get(id) is some(was) and points <= was.points { result.bookings.has(id) }
  claim if @bookings.get(id) is some(was) {
    every other: Slot { was.period.has(other) or result.load(other) == @load(other) }
  }

  booking = @bookings.get(id) else return self
  ended = @ending(id, slot)
  period = Period { from: max(slot, booking.period.from), to: booking.period.to }
  new_id = if booking.period.from < slot { rest_id } else { id }
  rest = Booking { ..booking, period, points }
  prove identical(ended.without_booking(new_id), ended)
  prove every time in period.from..period.to { ended.load(time) == @load(time) - booking.points }
  prove every _, other in ended.bookings { not clash(other, rest) }
  prove ended.has_room_for(rest) == @can_spare(booking, points, slot)
  ended.with_booking(new_id, rest) catch _ { ended }
}

// Whether one of this sheet's bookings would still fit if it took `points` from `from` on.
// `repriced` doesn't ask this, but finds out by trying.
pub fn Sheet.can_spare(self, booking: Booking, points: Points, from: Slot) -> Bool {
  any _, shift in @shifts {
    shift.hours.covers(booking.period)
      and every slot in max(from, booking.period.from)..booking.period.to {
        @load(slot) - booking.points + points <= shift.points_at(slot)
      }
  }
}

// Whether one of this sheet's bookings is the whole that `rest` was cut from, at fewer points.
pub fn Sheet.has_cheaper_whole_of(self, rest: Booking, slot: Int) -> Bool {
  any _, whole in @bookings { rest.carries_on(whole, slot) and whole.points < rest.points }
}

// Whether one of this sheet's bookings carries `whole` on from `slot`, on the same machine, as
// after a new rating. For the rest that a move leaves, see `has_move_of`.
pub fn Sheet.has_repriced_rest_of(self, whole: Booking, slot: Int) -> Bool {
  any _, rest in @bookings { rest.carries_on(whole, slot) }
}

// ## Moving

// Puts a booking on another machine from `slot` on, or fails if that one is taken. If it began
// earlier, those half hours stay as they were, and the rest is booked as `moved_id`.
pub fn Sheet.moved(self, id: Str, machine_id: Str, slot: Slot, moved_id: Str) -> Sheet
    fails Obstacle {
  proved require @bookings.get(id) is some(was)
    and slot < was.period.to
    and machine_id != was.machine_id
    and if slot <= was.period.from { moved_id == id } else { not @bookings.has(moved_id) }

  // It needs no spare attention.
  claim if @bookings.get(id) is some(was) { succeeds == @is_free(machine_id, was.left_at(slot)) }
  claim if succeeds { identical(result.shifts, @shifts) }
  claim if succeeds and @bookings.get(id) is some(was) {
    result.bookings.get(moved_id) is some(moved)
      and moved.is_move_of(was, slot)
      and moved.machine_id == machine_id
      and (moved_id == id or is_ended(was, result.bookings.get(id), slot))
  }

  claim if succeeds {
    every other: Text {
      other == id or other == moved_id or result.bookings.get(other) == @bookings.get(other)
    }
  }

  claim if succeeds {
    every time: Slot { result.load(time) == @load(time) }
  }

  booking = @bookings.get(id) else return self
  moved = Booking { ..booking, machine_id, period: booking.left_at(slot) }
  @ending(id, slot).with_booking(moved_id, moved)
}

// Whether one of this sheet's bookings has `whole` on another machine from `slot` on.
pub fn Sheet.has_move_of(self, whole: Booking, slot: Int) -> Bool {
  any _, moved in @bookings { moved.is_move_of(whole, slot) }
}

// The part of its period that isn't over at `slot`.
pub fn Booking.left_at(self, slot: Slot) -> Period {
  require slot < @period.to

  Period { from: max(slot, @period.from), to: @period.to }
}

// ## Shifts

// Why a sheet can't have a shift as it was asked for.
pub type ShiftProblem =
  | overlaps(Period)
  | strands_booking(Period)
  | too_few_points(slot: Int, booked: Int)

// Adds a shift, in place of any that has this id. It never costs anyone a booking.
pub fn Sheet.with_shift(self, id: Str, shift: Shift) -> Sheet fails ShiftProblem {
  claim succeeds == @can_have_shift(id, shift)
  claim if succeeds {
    identical(result.bookings, @bookings) and result.shifts.get(id) == shift
  }

  claim if succeeds {
    every other: Text {
      other == id or result.shifts.get(other) == @shifts.get(other)
    }
  }

  for other_id, other in @shifts {
    if other_id != id and other.hours.overlaps(shift.hours) {
      fail ShiftProblem.overlaps(other.hours)
    }
  }

  var shifts = copy @shifts
  shifts[id] = shift
  @check_bookings_are_in(shifts)
  for slot in shift.hours.from..shift.hours.to {
    if @load(slot) > shift.points_at(slot) { fail ShiftProblem.too_few_points(slot, @load(slot)) }
  }

  sound_sheet(shifts, copy @bookings)
}

// It overlaps no other shift, holds every booking that no other does, and has the points for them.
spec fn Sheet.can_have_shift(self, id: Str, shift: Shift) -> Bool {
  (every other_id, other in @shifts { other_id == id or not other.hours.overlaps(shift.hours) })
    and (every _, booking in @bookings {
      shift.hours.covers(booking.period)
        or any other_id, other in @shifts { other_id != id and other.hours.covers(booking.period) }
    })
    and every slot in shift.hours.from..shift.hours.to { @load(slot) <= shift.points_at(slot) }
}

// Takes away whatever is left of a shift from `slot` on. Its bookings have to be ended first.
pub fn Sheet.with_shift_ended(self, id: Str, slot: Slot) -> Sheet fails ShiftProblem {
  claim succeeds
    == if @shifts.get(id) is some(was) {
      every _, booking in @bookings {
        not was.hours.covers(booking.period) or booking.period.to <= slot
      }
    } else {
      true
    }

  claim if succeeds { identical(result.bookings, @bookings) }
  claim if succeeds {
    every other: Text {
      other == id or result.shifts.get(other) == @shifts.get(other)
    }
  }

  // The half hours before `slot` stay, with the points and the title that they had.
  claim if succeeds {
    if @shifts.get(id) is some(was) and was.hours.from < slot {
      result.shifts.get(id) is some(kept)
        and kept == Shift { ..was, hours: kept.hours, is_canceled: true }
        and kept.hours.from == was.hours.from
        and kept.hours.to == min(was.hours.to, slot)
    } else {
      not result.shifts.has(id)
    }
  }

  shift = @shifts.get(id) else return self
  if shift.hours.from < slot {
    hours = Period { from: shift.hours.from, to: min(slot, shift.hours.to) }
    return @with_shift(id, Shift { ..shift, hours, is_canceled: true })
  }

  var shifts = copy @shifts
  _ = shifts.swap_remove(id)
  @check_bookings_are_in(shifts)
  sound_sheet(shifts, @bookings)
}

// For when the half hours from `from` until `to` are no longer over. Each gets its shift's latest
// points, or leaves a shift that was canceled.
pub fn Sheet.reopened(self, from: Slot, to: Slot) -> Sheet fails ShiftProblem {
  claim if succeeds { result.is_reopening_of(self, from, to) }

  var sheet = copy self
  for id, shift in @shifts {
    invariant identical(sheet.bookings, @bookings)
    invariant every other: Text {
      (was, now) = (@shifts.get(other), sheet.shifts.get(other))
      if _rest.has(other) { now == was } else { is_reopened(was, now, from, to) }
    }

    sheet = if shift.is_canceled {
      sheet.with_shift_ended(id, from)
    } else {
      sheet.with_shift(id, shift.reopened(from, to))
    }
  }

  sheet
}

pub spec fn Sheet.is_reopening_of(self, was: Sheet, from: Int, to: Int) -> Bool {
  identical(@bookings, was.bookings)
    and every id: Text { is_reopened(was.shifts.get(id), @shifts.get(id), from, to) }
}

// A shift that was canceled keeps just its half hours before `from`, and any other keeps them all.
// Only those from `from` until `to` get new points.
spec fn is_reopened(before: Shift?, after: Shift?, from: Int, to: Int) -> Bool {
  was = before else return after is none
  now = after else return was.is_canceled and from <= was.hours.from
  now == Shift { ..was, hours: now.hours, earlier_points: now.earlier_points }
    and now.hours.from == was.hours.from
    and now.hours.to == (if was.is_canceled { min(was.hours.to, from) } else { was.hours.to })
    and every slot in now.hours.from..now.hours.to {
      now.points_at(slot) == if from <= slot < to { was.points } else { was.points_at(slot) }
    }
}

fn Sheet.check_bookings_are_in(self, shifts: Map<Text, Shift>) {
  for _, booking in @bookings {
    if not shifts.any((_, other) => other.hours.covers(booking.period)) {
      fail ShiftProblem.strands_booking(booking.period)
    }
  }
}

// ## The harm that the rules are for

// Whenever students are at machines, a supervisor is on who can watch them all. This is worded
// without the helpers that add up the load, so that a slip in one of those can't hide in both.
pub proof fn nobody_works_unwatched(sheet: Sheet, id: Text, slot: Int) {
  spec at_work = sheet.bookings.values().sum(booking => {
    if booking.period.from <= slot and slot < booking.period.to { booking.points } else { 0 }
  })

  claim if sheet.bookings.get(id) is some(one) and one.period.from <= slot < one.period.to {
    any _, shift in sheet.shifts {
      shift.hours.from <= slot < shift.hours.to and at_work <= shift.points_at(slot)
    }
  }

  prove at_work == sheet.load(slot)
}

// Nobody finds another student at their machine, or is expected at two.
pub proof fn nobody_is_double_booked(sheet: Sheet, one_id: Text, other_id: Text, slot: Int) {
  claim if one_id != other_id
      and sheet.bookings.get(one_id) is some(one)
      and sheet.bookings.get(other_id) is some(other)
      and one.period.from <= slot < one.period.to
      and other.period.from <= slot < other.period.to {
    one.machine_id != other.machine_id and one.student_id != other.student_id
  }
}
