// A student reserves a machine, and gives it up.
import calls
import time { Date }
import server/backend { Tx, User }
import ../share/refusals
import ../share/shop_time { Period, ShopTime, time_text }
import ../share/skills { Kind, Points, points_text }
import ./access
import ./account
import ./ids
import ./machines
import ./notices
import ./sheet { Booking, Obstacle, is_ended }
import ./state { Caption, Entry, State }

pub type Stage = upcoming | under_way | over

pub data ShownBooking {
  key id: Text,
  day: Date,
  period: Period,
  stage: Stage,
  machine: Text,
  kind: Kind,
  points: Points,
  student_id: Text,
  student: Text,
}

// Returns none if it's another student's.
pub fn shown(db: State, user: User, now: ShopTime, entry: Entry) -> ShownBooking? {
  claim (result is not none) == (entry.booking.student_id == user.id or access.is_supervisor(user))

  Entry { day, id, booking } = entry
  if not access.may_manage(user, booking.student_id) { return none }
  Booking { student_id, kind, period, points, .. } = booking
  machine = db.machine_name(booking)
  student = account.name_of(db, student_id)
  stage = stage_of(now, day, period)
  ShownBooking { id, day, period, stage, machine, kind, points, student_id, student }
}

fn stage_of(now: ShopTime, day: Date, period: Period) -> Stage {
  if now.is_after(day, period) { return :over }
  if now.is_before(day, period) { :upcoming } else { :under_way }
}

// The page's sheet may be out of date by the time this is sent, so everything is tested here.
export mutation reserve(
  user: User,
  edit db: State,
  edit tx: Tx,
  day: Date,
  machine_id: Text,
  period: Period,
) -> Text {
  // It saves the booking that was asked for.
  claim if succeeds {
    (old db).machines.row(machine_id) is some(machine)
      and (old db).rating(user.id, machine.kind).points is some(points)
      and db.booking(day, result) == Booking {
        student_id: user.id,
        machine_id,
        kind: machine.kind,
        period,
        points,
        first_id: result,
      }
  }

  claim if succeeds { is_only_change(old db, db, day, result) }

  // The rules would all hold if every request were refused, so this says just when one isn't.
  claim succeeds
    == (not access.is_supervisor(user)
      and may_book(old db, user.id, day, machine_id, period, (old db).shop_time((old tx).now)))

  access.check_may_reserve(user)
  machine = machines.find_working(db, machine_id, day)
  kind = machine.kind
  points = access.points_if_rated(db, user, kind)
  if period.from < db.shop_time(tx.now).slots_over(day) {
    fail calls.invalid(refusals.time_has_passed)
  }

  id = ids.unused_in(db.sheet(day).bookings, edit tx)
  booking = Booking { student_id: user.id, machine_id, kind, period, points, first_id: id }
  sheet = db.sheet(day).with_booking(id, booking) catch obstacle {
    fail calls.invalid(explain(obstacle, machine.name, points))
  }

  db.sheets.put(day, sheet)
  withdraw_requests(edit db, user.id, day, period)
  id
}

// A student can't use a place while they're at another machine.
fn withdraw_requests(edit db: State, student_id: Str, day: Date, period: Period) {
  claim identical(db, State { ..old db, requests: db.requests })
  claim every key: (Date, Text) {
    was = (old db).requests.row(key)
    is_in_the_way = key.0 == day
      and was is some(it)
      and it.student_id == student_id
      and it.period.overlaps(period)
    db.requests.row(key) == if is_in_the_way { none } else { was }
  }

  keys = db.requests.keys_in(:under(day))
  prove every id: Text { db.requests.row((day, id)) is none or keys.has((day, id)) }
  prove every key in keys { key.0 == day }
  for done, key in keys {
    invariant every other: (Date, Text) {
      was = (old db).requests.row(other)
      is_gone = keys[..done].has(other)
        and was is some(it)
        and it.student_id == student_id
        and it.period.overlaps(period)
      db.requests.row(other) == if is_gone { none } else { was }
    }

    request = db.requests.get(key) else continue
    if request.student_id == student_id and request.period.overlaps(period) {
      db.requests.remove(key)
    }
  }
}

pub spec fn may_book(
  db: State,
  student_id: Text,
  day: Date,
  machine_id: Text,
  period: Period,
  now: ShopTime,
) -> Bool {
  machine = db.machines.row(machine_id) else return false
  points = db.rating(student_id, machine.kind).points else return false
  machine.status.works_on(day)
    and now <= ShopTime { day, slot: period.from }
    and db.sheet(day)
      .has_room_for(Booking { student_id, machine_id, kind: machine.kind, period, points })
}

fn explain(obstacle: Obstacle, machine_name: Str, points: Int) -> Text {
  match obstacle {
    :outside_shifts => "A booking has to fit within one of the supervisor's shifts."
    :machine_taken(period) => refusals.taken(machine_name, period)
    :student_busy(period) => refusals.already_booked(period)
    :short_of_attention(slot, points_left) => {
      left = if points_left == 0 { "no points" } else { "only {points_text(points_left)}" }
      "{machine_name} is free, but at {time_text(slot)} the supervisor has {left} left, and you need {points}."
    }
  }
}

// Frees what's left of a booking. `reason` is for a supervisor to give the student.
export mutation cancel(
  user: User,
  edit db: State,
  edit tx: Tx,
  day: Date,
  id: Text,
  reason: Caption = "",
) {
  claim succeeds
    == ((old db).booking(day, id) is some(was)
      and (was.student_id == user.id or access.is_supervisor(user))
      and not (old db).shop_time((old tx).now).is_after(day, was.period))

  claim if succeeds {
    is_ended(
      (old db).booking(day, id),
      db.booking(day, id),
      (old db).shop_time((old tx).now).slots_over(day),
    )
  }

  claim if succeeds { is_only_change(old db, db, day, id) }

  booking = access.booking(db, user, day, id)
  now = db.shop_time(tx.now)
  check_not_over(now, day, booking)
  if booking.student_id == tx.user_id {
    db.sheets.put(day, db.sheet(day).ending(id, now.slots_over(day)))
    return
  }

  told = notices.because("{account.name_of(db, tx.user_id)} canceled it", reason)
  notices.cancel_and_tell(edit db, now, [Entry { day, id, booking }], told)
}

pub fn check_not_over(now: ShopTime, day: Date, booking: Booking) {
  if now.is_after(day, booking.period) { fail calls.invalid("That booking is already over.") }
}

// Every other booking is as it was. The rules don't say this, since they let a student drop any of
// their own, and a supervisor anyone's.
spec fn is_only_change(before: State, after: State, day: Date, id: Text) -> Bool {
  every other_day: Date {
    every other: Text {
      (other_day == day and other == id)
        or after.booking(other_day, other) == before.booking(other_day, other)
    }
  }
}
