// A student's request for a place, and the booking that it could be given.
import time { Date }
import ../share/shop_time { Period, ShopTime }
import ../share/skills { Kind, Points }
import ./bookings { may_book }
import ./machines
import ./sheet { Booking, Sheet }
import ./state { Machine, State }

// With no `machine_id`, any machine of that kind will do.
pub data Request { student_id: Text, kind: Kind, machine_id: Text?, period: Period }

// `id` is the request's, which it hands on to its booking.
pub fn Request.booking_on(self, id: Str, machine_id: Str, points: Points) -> Booking {
  Booking {
    student_id: @student_id,
    machine_id,
    kind: @kind,
    period: @period,
    points,
    first_id: id,
  }
}

// Whether this is the booking that the request with this id asks for, apart from which machine it's
// on and its points. It's worded without `booking_on`, so that a slip there can't hide in both.
pub spec fn Request.is_met_by(self, id: Text, given: Booking) -> Bool {
  given == Booking {
    student_id: @student_id,
    machine_id: given.machine_id,
    kind: @kind,
    period: @period,
    points: given.points,
    first_id: id,
  }
}

// Returns the id of the machine that it would get as things stand, if its student takes `points`.
pub fn Request.machine_with_room(self, db: State, day: Date, points: Points) -> Text? {
  claim if result is some(found) {
    @fits_on(db, day, found, points)
  } else {
    every id: Text { not @fits_on(db, day, id, points) }
  }

  sheet = db.sheet(day)
  machine_id = try @free_machine(db, day, sheet)
  wanted = Booking { student_id: @student_id, machine_id, kind: @kind, period: @period, points }
  if sheet.obstacle(wanted) is none { wanted.machine_id } else { none }
}

spec fn Request.fits_on(self, db: State, day: Date, machine_id: Text, points: Points) -> Bool {
  wanted = Booking { student_id: @student_id, machine_id, kind: @kind, period: @period, points }
  @may_use(db, day, machine_id) and db.sheet(day).has_room_for(wanted)
}

pub spec fn Request.may_use(self, db: State, day: Date, machine_id: Text) -> Bool {
  db.machines.row(machine_id) is some(machine)
    and machine.kind == @kind
    and machine.status.works_on(day)
    and (@machine_id is none or @machine_id == machine_id)
}

// Whether it hasn't lapsed, and its student could reserve its period on a machine that they asked
// for.
pub spec fn Request.could_be_booked(self, db: State, day: Date, now: ShopTime) -> Bool {
  opaque

  now.is_before(day, @period) and any machine_id: Text {
    db.machines.row(machine_id)?.kind == @kind
      and (@machine_id is none or @machine_id == machine_id)
      and may_book(db, @student_id, day, machine_id, @period, now)
  }
}

// Returns the id of the first machine that would do, and that's in service and free throughout.
pub fn Request.free_machine(self, db: State, day: Date, sheet: Sheet) -> Text? {
  claim if result is some(found) {
    @may_use(db, day, found) and sheet.is_free(found, @period)
  } else {
    every id: Text { not (@may_use(db, day, id) and sheet.is_free(id, @period)) }
  }

  for (id, machine) in machines.in_order(db) {
    if @accepts(id, machine) and machine.status.works_on(day) and sheet.is_free(id, @period) {
      return id
    }
  }

  none
}

fn Request.accepts(self, id: Str, machine: Machine) -> Bool {
  machine.kind == @kind and (@machine_id is none or @machine_id == id)
}

pub fn Request.machine_name(self, db: State) -> Text {
  id = @machine_id else return "Any {@kind.name}"
  db.machines.get(id)?.name else @kind.label
}
