// The shifts that a supervisor posts.
import calls { CallError, Edit, Seen }
import fields
import time { Date }
import server/backend { Now, Staff, Tx, User }
import ../share/shop_time { Period, ShopTime, Slot, day_text, time_text }
import ../share/skills { Points }
import ./bookings { ShownBooking }
import ./ids
import ./notices
import ./sheet { Sheet, Shift, ShiftProblem }
import ./shop_clock
import ./state { Caption, Entry, State }

pub type Weeks = Int where 1 <= it <= 26, "Choose from 1 to 26 weeks."

// For each of its half hours, `loads` has the attention that's booked, and `limits` the points.
pub data ListedShift {
  key id: Text,
  day: Date,
  shift: Shift,
  booking_count: Int,
  loads: List<Int>,
  limits: List<Points>,
}

pub ListedShift is fields.Fields

pub data Schedule { now: ShopTime, time_zone: Text, shifts: List<ListedShift> }

// Returns a day's shifts, earliest first.
pub fn listed(day: Date, sheet: Sheet) -> List<ListedShift> {
  shifts = sheet.shifts.map((id, shift) => ListedShift {
    id,
    day,
    shift,
    booking_count: sheet.bookings.count((_, booking) => shift.hours.covers(booking.period)),
    loads: shift.hours.slots().map(slot => sheet.load(slot)),
    limits: shift.hours.slots().map(slot => shift.points_at(slot)),
  })

  shifts.sorted_by(it => it.shift.hours.from)
}

// Lists the shifts that aren't over yet.
export query schedule(_: Staff, db: State, moment: Now) -> Schedule {
  now = db.shop_time(moment)
  sheets = db.sheets.all().from(now.day).to_list()
  shifts = sheets.flat_map(((day, sheet)) => listed(day, sheet))
  Schedule {
    now,
    time_zone: db.time_zone,
    shifts: shifts.filter(it => not now.is_after(it.day, it.shift.hours)),
  }
}

// Posts the shift on this day of each week. If one of them can't be posted, none is.
export mutation post(_: Staff, edit db: State, edit tx: Tx, day: Date, weeks: Weeks, shift: Shift) {
  if db.shop_time(tx.now).is_after(day, shift.hours) { fail already_over() }
  for week in 0..weeks {
    invariant every date: Date {
      identical(db.sheet(date).bookings, (old db).sheet(date).bookings)
    }

    invariant every date: Date {
      every id, posted in (old db).sheet(date).shifts { db.sheet(date).shifts.get(id) == posted }
    }

    invariant every date: Date {
      every id, posted in db.sheet(date).shifts {
        (old db).sheet(date).shifts.get(id) == posted
          or (posted.earlier_points.is_empty() and not posted.is_canceled)
      }
    }

    date = day.plus_days(7 * week) else fail calls.invalid("That's too far ahead.", field: "day")
    id = ids.unused_in(db.sheet(date).shifts, edit tx)
    save(edit db, date, id, Shift { ..shift, earlier_points: [], is_canceled: false })
  }
}

// New points apply from the present half hour on.
export mutation update(
  _: Staff,
  edit db: State,
  moment: Now,
  day: Date,
  id: Text,
  change: Edit<Shift>,
) -> Shift {
  claim if succeeds {
    db.sheet(day).shifts.get(id) == result and every slot: Slot {
      slot < (old db).shop_time(moment).slots_over(day) or result.points_at(slot) == result.points
    }
  }

  // No booking loses any time, and nobody gets a notice.
  claim identical(db.notices, (old db).notices) and every date: Date {
    identical(db.sheet(date).bookings, (old db).sheet(date).bookings)
  }

  now = db.shop_time(moment)
  saved = find(db, day, id)
  shift = saved.changed_to(change.over(saved), now.slots_over(day))
  if now.is_after(day, saved.hours) or now.is_after(day, shift.hours) { fail already_over() }
  save(edit db, day, id, shift)
  shift
}

// What a supervisor agrees to when they cancel a shift.
pub data Closing { day: Date, id: Text, hours: Period, lost: List<ShownBooking> }

// Returns none if the shift has been canceled.
export query closing(staff: Staff, db: State, moment: Now, day: Date, id: Text) -> Closing? {
  shift = try db.sheet(day).shifts.get(id)
  closing_of(db, User.of_staff(staff), db.shop_time(moment), day, id, shift.hours)
}

fn closing_of(db: State, user: User, now: ShopTime, day: Date, id: Str, hours: Period) -> Closing {
  lost = bookings_left_in(db, now, day, hours).filter_map(it => bookings.shown(db, user, now, it))
  Closing { day, id, hours, lost }
}

fn bookings_left_in(db: State, now: ShopTime, day: Date, hours: Period) -> List<Entry> {
  claim every entry in result { db.is_unfinished(entry, now) }
  claim every entry: Entry {
    result.has(entry)
      == (db.is_unfinished(entry, now) and entry.day == day and hours.covers(entry.booking.period))
  }

  db.unfinished_bookings(now).filter(it => it.day == day and hours.covers(it.booking.period))
}

// A shift that's under way keeps the half hours that are over.
export mutation cancel(
  staff: Staff,
  edit db: State,
  edit tx: Tx,
  seen: Seen<Closing>,
  reason: Caption,
) {
  Closing { day, id, .. } = seen.value
  (hours, now) = (find(db, day, id).hours, db.shop_time(tx.now))
  if now.is_after(day, hours) { fail already_over() }
  seen.check_unchanged(closing_of(db, User.of_staff(staff), now, day, id, hours))
  lost = bookings_left_in(db, now, day, hours)
  told = notices.because("The shift was canceled", reason)
  notices.cancel_and_tell(edit db, now, lost, told)
  close_requests(edit db, now, day, hours, told)
  sheet = db.sheet(day).with_shift_ended(id, now.slots_over(day)) catch _ {
    panic("its bookings have just been ended")
  }

  db.sheets.put(day, sheet)
}

// The waiting list would close these by itself, but it doesn't know the supervisor's reason.
fn close_requests(edit db: State, now: ShopTime, day: Date, hours: Period, reason: Str) {
  claim db.has_only_closed_requests(old db)

  for waiting in db.waiting_on(day, now) {
    if hours.covers(waiting.request.period) { notices.close_and_tell(edit db, waiting, reason) }
  }
}

export mutation set_time_zone(_: Staff, edit db: State, edit tx: Tx, name: Text) {
  shop_clock.set_zone(edit db, tx.now, name)
}

fn find(db: State, day: Date, id: Str) -> Shift {
  db.sheet(day).shifts.get(id) else fail calls.not_found("That shift has been canceled.")
}

fn save(edit db: State, day: Date, id: Str, shift: Shift) {
  sheet = db.sheet(day).with_shift(id, shift) catch problem {
    fail calls.invalid(explain(day, problem))
  }

  db.sheets.put(day, sheet)
}

pub fn explain(day: Date, problem: ShiftProblem) -> Text {
  match problem {
    :overlaps(hours) => "That overlaps the {hours.text()} shift on {day_text(day)}."
    :strands_booking(period) =>
      "That would leave the {period.text()} booking unsupervised. Cancel the booking first."
    :too_few_points(slot, booked) =>
      "{booked} points are booked at {time_text(slot)}, so the shift needs at least that many."
  }
}

fn already_over() -> CallError { calls.invalid("Those hours are already over.") }
