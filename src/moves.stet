// A supervisor moves a booking to another machine of its kind.
import calls
import time { Date }
import server/backend { Now, Staff, Tx, User }
import ../share/shop_time { Period, ShopTime }
import ./access
import ./account
import ./machines
import ./notices
import ./sheet { Booking }
import ./state { Caption, Entry, Machine, State }

pub data Destination { key id: Text, name: Text, model: Text }

// `period` is what would move, which leaves out the half hours that are over.
pub data Offer { period: Period, destinations: List<Destination> }

// Returns none if the booking is over, or has been canceled.
export query offer(_: Staff, db: State, moment: Now, day: Date, id: Text) -> Offer? {
  (sheet, now) = (db.sheet(day), db.shop_time(moment))
  booking = try sheet.bookings.get(id)
  if now.is_after(day, booking.period) { return none }
  period = booking.left_at(now.slots_over(day))
  destinations = machines.in_order(db)
    .filter(((machine_id, machine)) => {
      why_unfit(booking, day, machine_id, machine) is none and sheet.is_free(machine_id, period)
    })
    .map(((machine_id, machine)) => Destination {
      id: machine_id,
      name: machine.name,
      model: machine.model,
    })

  Offer { period, destinations }
}

fn why_unfit(booking: Booking, day: Date, machine_id: Str, machine: Machine) -> Text? {
  if machine_id == booking.machine_id { return "That booking is already on {machine.name}." }
  if machine.kind != booking.kind { return "{machine.name} isn't a {booking.kind.name}." }
  if not machine.status.works_on(day) { return "{machine.name} is out of service." }
  none
}

// Moves what's left of a booking, and returns its id, which is new if any of the booking is over.
// `reason` is for the student.
export mutation move(
  staff: Staff,
  edit db: State,
  edit tx: Tx,
  day: Date,
  id: Text,
  machine_id: Text,
  reason: Caption = "",
) -> Text {
  booking = access.booking(db, User.of_staff(staff), day, id)
  now = db.shop_time(tx.now)
  if now.is_after(day, booking.period) { fail calls.invalid("That booking is already over.") }
  machine = machines.find(db, machine_id)
  if why_unfit(booking, day, machine_id, machine) is some(why) { fail calls.invalid(why) }

  slot = now.slots_over(day)
  moved_id = if booking.period.from < slot { unused_id(db, edit tx, day) } else { copy id }
  sheet = db.sheet(day).moved(id, machine_id, slot, moved_id) catch obstacle {
    :machine_taken(period) = obstacle else panic("a move takes no more attention or time")
    fail calls.invalid("{machine.name} is taken for {period.text()}.")
  }

  notices.supersede(edit db, day, Booking { ..booking, period: booking.left_at(slot) })
  db.sheets.put(day, sheet)
  what = "{account.name_of(db, tx.user_id)} moved your booking from {db.machine_name(booking)}"
  moved = Entry { day, id: moved_id, booking: sheet.bookings[moved_id] }
  notices.tell_of_move(edit db, tx.new_id(), moved, notices.because(what, reason))
  moved_id
}

fn unused_id(db: State, edit tx: Tx, day: Date) -> Text {
  id = tx.new_id()
  if db.booking(day, id) is not none { panic("a new id has never been used") }
  id
}
