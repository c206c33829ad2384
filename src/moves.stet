// A supervisor moves a booking to another machine of its kind.
import calls
import time { Date }
import server/backend { Now, Staff, Tx }
import ../share/refusals
import ../share/shop_time { Period, ShopTime }
import ./account
import ./bookings
import ./ids
import ./machines
import ./notices
import ./sheet { Booking, Sheet }
import ./state { Caption, Entry, Machine, State }

pub data Destination { key id: Text, name: Text, model: Text }

// `period` is what would move, which leaves out the half hours that are over.
pub data Offer { period: Period, destinations: List<Destination> }

// Returns none if the booking is over, or has been canceled.
export query offer(_: Staff, db: State, moment: Now, day: Date, id: Text) -> Offer? {
  (sheet, now) = (db.sheet(day), db.shop_time(moment))
  booking = try sheet.bookings.get(id)
  if now.is_after(day, booking.period) { return none }
  period = booking.left_at(now.slots_over(day))
  destinations = machines.in_order(db)
    .filter(((machine_id, machine)) => {
      why_unfit(booking, day, machine_id, machine) is none and sheet.is_free(machine_id, period)
    })
    .map(((machine_id, machine)) => Destination {
      id: machine_id,
      name: machine.name,
      model: machine.model,
    })

  Offer { period, destinations }
}

fn why_unfit(booking: Booking, day: Date, machine_id: Str, machine: Machine) -> Text? {
  claim (result is none)
    == (machine_id != booking.machine_id
      and machine.kind == booking.kind
      and machine.status.works_on(day))

  if machine_id == booking.machine_id { return "That booking is already on {machine.name}." }
  if machine.kind != booking.kind { return "{machine.name} isn't a {booking.kind.name}." }
  if not machine.status.works_on(day) { return refusals.out_of_service(machine.name) }
  none
}

// Moves what's left of a booking, and returns its id, which is new if any of the booking is over.
// `reason` is for the student.
export mutation move(
  _: Staff,
  edit db: State,
  edit tx: Tx,
  day: Date,
  id: Text,
  machine_id: Text,
  reason: Caption = "",
) -> Text {
  spec began = (old db).shop_time((old tx).now)
  claim succeeds == may_move(old db, began, day, id, machine_id)

  // It's on the machine that was asked for, and its student has a new notice of that.
  claim if succeeds {
    (old db).booking(day, id) is some(was)
      and db.booking(day, result) is some(moved)
      and moved.is_move_of(was, began.slots_over(day))
      and moved.machine_id == machine_id
      and is_announced(old db, db, Entry { day, id: result, booking: moved })
  }

  claim if succeeds and (old db).booking(day, id) is some(was) {
    is_harmless(old db, db, was.student_id)
  }

  booking = db.booking(day, id) else fail calls.not_found(refusals.booking_is_gone)
  now = db.shop_time(tx.now)
  bookings.check_not_over(now, day, booking)
  machine = machines.find(db, machine_id)
  if why_unfit(booking, day, machine_id, machine) is some(why) { fail calls.invalid(why) }

  slot = now.slots_over(day)
  moved_id = if booking.period.from < slot {
    ids.unused_in(db.sheet(day).bookings, edit tx)
  } else {
    copy id
  }

  sheet = db.sheet(day).moved(id, machine_id, slot, moved_id) catch obstacle {
    :machine_taken(period) = obstacle else panic("a move takes no more attention or time")
    fail calls.invalid(refusals.taken(machine.name, period))
  }

  notices.supersede(edit db, day, Booking { ..booking, period: booking.left_at(slot) })
  db.sheets.put(day, sheet)
  what = "{account.name_of(db, tx.user_id)} moved your booking from {db.machine_name(booking)}"
  moved = Entry { day, id: moved_id, booking: sheet.bookings[moved_id] }
  notices.tell_of_move(edit db, tx.new_id(), moved, notices.because(what, reason))
  moved_id
}

// The booking isn't over, and the machine is another of its kind that's in service that day, and
// that nobody has in the time that's left. Attention doesn't come into it.
spec fn may_move(db: State, now: ShopTime, day: Date, id: Text, machine_id: Text) -> Bool {
  booking = db.booking(day, id) else return false
  machine = db.machines.row(machine_id) else return false
  not now.is_after(day, booking.period)
    and machine_id != booking.machine_id
    and machine.kind == booking.kind
    and machine.status.works_on(day)
    and every _, other in db.sheet(day).bookings {
      other.machine_id != machine_id
        or other.period.to <= now.slots_over(day)
        or not other.period.overlaps(booking.period)
    }
}

spec fn is_announced(before: State, after: State, moved: Entry) -> Bool {
  any key: (Text, Text) {
    key.0 == moved.booking.student_id
      and before.notices.row(key) is none
      and after.notices.row(key) is some(notice)
      and (notice.day, notice.period) == (moved.day, moved.booking.period)
      and after.machines.row(moved.booking.machine_id)?.name == notice.machine
      and notice.news == :moved(moved.id)
      and not notice.is_superseded
  }
}

// Everyone has a machine in just the half hours that they did, and nobody else's booking is
// altered. This is worded without the helpers that make the move.
spec fn is_harmless(before: State, after: State, student_id: Text) -> Bool {
  every day: Date {
    (every id, was in before.sheet(day).bookings {
      was.student_id == student_id or after.booking(day, id) == was
    })
      and every anyone: Text {
        every slot: Int {
          has_machine(after.sheet(day), anyone, slot)
            == has_machine(before.sheet(day), anyone, slot)
        }
      }
  }
}

spec fn has_machine(sheet: Sheet, student_id: Text, slot: Int) -> Bool {
  any _, it in sheet.bookings {
    it.student_id == student_id and it.period.from <= slot < it.period.to
  }
}
