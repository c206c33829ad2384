// Who may see and do what. An export that's only for supervisors takes `Staff`, and every other
// test of who the user is goes here.
import calls
import time { Date }
import server/backend { User }
import server/private_rows
import ../share/refusals
import ../share/shop_time { ShopTime }
import ../share/skills { Kind, Points }
import ./card { Card }
import ./request { Request }
import ./roles { Role }
import ./sheet { Booking }
import ./state { Notice, State }

pub fn is_supervisor(user: User) -> Bool { user.role >= Role.supervisor.rank() }
pub fn is_admin(user: User) -> Bool { user.role >= Role.admin.rank() }

// This is the only way for an export to look inside a training card.
pub fn card(db: State, user: User, student_id: Str) -> Card {
  claim succeeds == (user.id == student_id or user.role >= Role.supervisor.rank())
  claim if succeeds {
    every kind: Kind { result.level(kind) == db.rating(student_id, kind) }
  }

  if user.id != student_id and not is_supervisor(user) { fail calls.not_found() }
  stored = db.cards.get(student_id) else return Card {}
  stored.read(private_rows.read_as(student_id)) else panic("a card is saved under its owner")
}

pub fn check_may_reserve(user: User) {
  if is_supervisor(user) { fail calls.forbidden("Only students reserve machines.") }
}

pub fn check_may_wait(user: User) {
  if is_supervisor(user) { fail calls.forbidden("Only students wait for a place.") }
}

// The attention that the user would take on this kind of machine, or none if they may not reserve
// it.
pub fn points_to_reserve(db: State, user: User, kind: Kind) -> Points? {
  if is_supervisor(user) { none } else { card(db, user, user.id).level(kind).points }
}

// The same, for a student who has asked for a machine of this kind, and is refused if there's none.
pub fn points_if_rated(db: State, user: User, kind: Kind) -> Points {
  points_to_reserve(db, user, kind)
    else fail calls.invalid("Ask a supervisor to rate you on the {kind.name} first.")
}

// Whether the user may know that a booking or a request is this student's, and cancel it.
pub fn may_manage(user: User, student_id: Str) -> Bool {
  student_id == user.id or is_supervisor(user)
}

pub fn booking(db: State, user: User, day: Date, id: Str) -> Booking {
  if db.sheet(day).bookings.get(id) is some(found) and may_manage(user, found.student_id) {
    return found
  }

  fail calls.not_found(refusals.booking_is_gone)
}

pub fn request(db: State, user: User, now: ShopTime, day: Date, id: Text) -> Request {
  if db.requests.get((day, id)) is some(found)
      and now.is_before(day, found.period)
      and may_manage(user, found.student_id) {
    return found
  }

  fail calls.not_found("That request is no longer waiting.")
}

pub fn own_notices(db: State, user: User) -> List<((Text, Text), Notice)> {
  db.notices.all().under(user.id).to_list()
}
