// The shop's lathes and mills, which a supervisor lists.
import calls { Edit, Seen }
import fields
import time { Date }
import unicode
import server/backend { Now, Staff, Tx, User }
import ../share/refusals
import ../share/service { Status }
import ../share/shop_time { ShopTime }
import ../share/skills { Kind }
import ./bookings { ShownBooking }
import ./notices
import ./sheet { is_ended }
import ./state { Caption, Entry, MachineName, State }

pub data Details { name: MachineName, model: Caption }

pub data Machine { key id: Text, details: Details, kind: Kind, status: Status }

pub Machine is fields.Fields

// Returns the machines kind by kind, each in the order that they were added.
pub fn in_order(db: State) -> List<(Text, state.Machine)> {
  db.machines.all().to_list().sorted_by(((_, machine)) => Int(machine.kind))
}

pub fn find(db: State, id: Str) -> state.Machine {
  db.machines.get(id) else fail calls.not_found("The shop has no such machine.")
}

// For a student who wants the machine on this day.
pub fn find_working(db: State, id: Str, day: Date) -> state.Machine {
  machine = find(db, id)
  if not machine.status.works_on(day) { fail calls.invalid(refusals.out_of_service(machine.name)) }
  machine
}

fn details_of(saved: state.Machine) -> Details { Details { name: saved.name, model: saved.model } }

// A machine whose day to come back has arrived is simply in service.
fn status_on(today: Date, saved: state.Machine) -> Status {
  if saved.status.works_on(today) { :in_service } else { saved.status }
}

export query list(_: Staff, db: State, moment: Now) -> List<Machine> {
  today = db.shop_time(moment).day
  in_order(db).map(((id, saved)) => Machine {
    id,
    details: details_of(saved),
    kind: saved.kind,
    status: status_on(today, saved),
  })
}

export mutation add(_: Staff, edit db: State, edit tx: Tx, kind: Kind, details: Details) -> Text {
  id = tx.new_id()
  check_name_is_free(db, id, details.name)
  db.machines.insert(id, state.Machine { name: details.name, model: details.model, kind })
  id
}

export mutation update(_: Staff, edit db: State, id: Text, change: Edit<Details>) -> Details {
  saved = find(db, id)
  details = change.over(details_of(saved))
  check_name_is_free(db, id, details.name)
  db.machines.put(id, state.Machine { ..saved, name: details.name, model: details.model })
  details
}

// Students find their machine by its name, so no two may look alike. An earlier release may have
// saved two that do, and each of those can keep its name until it's given another.
fn check_name_is_free(db: State, id: Str, name: Str) {
  if db.machines.get(id)?.name == name { return }
  wanted = as_read(name)
  for other_id, other in db.machines.all().to_map() {
    if other_id != id and as_read(other.name) == wanted {
      fail calls.invalid("There's already a machine called {other.name}.", field: "name")
    }
  }
}

// This leaves out case, characters that don't show, and how many spaces there are or of what kind.
fn as_read(name: Str) -> Text {
  visible = unicode.split_where(name, unicode.is_default_ignorable).join("")
  unicode.name_key(unicode.words(visible).join(" "))
}

// ## Out of service

// What a supervisor agrees to when they change a machine's status.
pub data StatusChange { id: Text, from: Status, to: Status, lost: List<ShownBooking> }

export query status_change(
  staff: Staff,
  db: State,
  moment: Now,
  id: Text,
  to: Status,
) -> StatusChange {
  change_of(db, User.of_staff(staff), db.shop_time(moment), id, to)
}

fn change_of(db: State, user: User, now: ShopTime, id: Str, to: Status) -> StatusChange {
  lost = stranded(db, now, id, to).filter_map(entry => bookings.shown(db, user, now, entry))
  StatusChange { id, from: status_on(now.day, find(db, id)), to, lost }
}

fn stranded(db: State, now: ShopTime, id: Str, status: Status) -> List<Entry> {
  claim every entry in result { db.is_unfinished(entry, now) }
  claim every entry: Entry {
    result.has(entry)
      == (db.is_unfinished(entry, now)
        and entry.booking.machine_id == id
        and not status.works_on(entry.day))
  }

  db.unfinished_bookings(now)
    .filter(it => it.booking.machine_id == id and not status.works_on(it.day))
}

export mutation set_status(staff: Staff, edit db: State, edit tx: Tx, seen: Seen<StatusChange>) {
  StatusChange { id, to: status, .. } = seen.value
  now = db.shop_time(tx.now)
  seen.check_unchanged(change_of(db, User.of_staff(staff), now, id, status))
  if status is :down(_) and status.works_on(now.day) {
    fail calls.invalid("Choose a day after today, or leave it blank.")
  }

  cancel_stranded(edit db, now, id, status)
  db.machines.put(id, state.Machine { ..find(db, id), status })
}

fn cancel_stranded(edit db: State, now: ShopTime, id: Str, status: Status) {
  claim if succeeds { db.has_same_shop(old db) }

  // The machine loses its bookings on the days when it won't work, and no others are touched.
  claim if succeeds {
    every day: Date {
      every booking_id: Text {
        (was, left) = ((old db).booking(day, booking_id), db.booking(day, booking_id))
        if was is some(booking)
            and booking.machine_id == id
            and not status.works_on(day)
            and not now.is_after(day, booking.period) {
          is_ended(was, left, now.slots_over(day)) and db.has_notice(booking.student_id, booking_id)
        } else {
          left == was
        }
      }
    }
  }

  claim if succeeds {
    every day: Date {
      status.works_on(day) or every _, booking in db.sheet(day).bookings {
        booking.machine_id != id or now.is_after(day, booking.period)
      }
    }
  }

  lost = stranded(db, now, id, status)
  notices.cancel_and_tell(edit db, now, lost, notices.machine_out)
}
