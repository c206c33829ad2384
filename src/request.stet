// A student's request for a place, and the booking that it could be given.
import time { Date }
import ../share/shop_time { Period }
import ../share/skills { Kind, Points }
import ./machines
import ./sheet { Booking, Sheet }
import ./state { Machine, State }

// With no `machine_id`, any machine of that kind will do.
pub data Request { student_id: Text, kind: Kind, machine_id: Text?, period: Period }

pub fn Request.booking_on(self, machine_id: Str, points: Points) -> Booking {
  Booking { student_id: @student_id, machine_id, kind: @kind, period: @period, points }
}

// Returns the booking that it would get as things stand, if its student takes `points`.
pub fn Request.offer(self, db: State, day: Date, points: Points) -> Booking? {
  sheet = db.sheet(day)
  booking = @booking_on(try @free_machine(db, day, sheet), points)
  if sheet.obstacle(booking) is none { booking } else { none }
}

// Returns the id of the first machine that would do, and that's in service and free throughout.
pub fn Request.free_machine(self, db: State, day: Date, sheet: Sheet) -> Text? {
  for (id, machine) in machines.in_order(db) {
    if @accepts(id, machine) and machine.status.works_on(day) and sheet.is_free(id, @period) {
      return id
    }
  }

  none
}

fn Request.accepts(self, id: Str, machine: Machine) -> Bool {
  machine.kind == @kind and (@machine_id is none or @machine_id == id)
}

pub fn Request.machine_name(self, db: State) -> Text {
  id = @machine_id else return "Any {@kind.name}"
  db.machines.get(id)?.name else @kind.label
}
