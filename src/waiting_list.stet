// What the waiting list does by itself, at the end of each change.
import time { Date }
import server/backend { Tx }
import server/members { Members }
import server/private_rows
import ../share/shop_time { ShopTime }
import ../share/skills { Kind, Points }
import ./notices
import ./request { Request }
import ./roles { Role }
import ./state { State, Waiting }

// Gives a turn to each request that this change could affect. A booking only takes room, so one
// that has been passed over can't fit later in the same pass.
pub fn settle(before: State, edit db: State, tx: Tx) {
  if before.requests.size() == 0 { return }

  // A request that has lapsed stays lapsed, even if this change turns the clock back.
  now = max(before.shop_time(tx.now), db.shop_time(tx.now))
  for (day, id) in affected(before, db, tx.role >= Role.supervisor.rank()) {
    request = db.requests.get((day, id)) else continue
    take_turn(edit db, tx.members, now, Waiting { day, id, request })
  }
}

// A supervisor's decision may affect any request. A student only affects the days whose sheets they
// change. Each day's oldest comes first.
fn affected(before: State, after: State, is_supervisor: Bool) -> List<(Date, Text)> {
  var days = Set<Date>()
  _ = after.sheets.all_changes(before.sheets, (day, _, _) => {
    _ = days.add(day)
    true
  })

  before.requests.all().keys().filter(key => is_supervisor or days.has(key.0))
}

// The request lapses, is closed, is booked, or else keeps its place.
fn take_turn(edit db: State, members: Members, now: ShopTime, waiting: Waiting) {
  Waiting { day, id, request } = waiting
  if not now.is_before(day, request.period) {
    db.requests.remove((day, id))
    return
  }

  if why_closed(db, members, day, request) is some(reason) {
    return notices.close_and_tell(edit db, waiting, reason)
  }

  points = points_of(db, request.student_id, request.kind)
    else return notices.close_and_tell(edit db, waiting, notices.unrated_on(request.kind))
  booking = request.offer(db, day, points) else return
  sheet = db.sheet(day).with_booking(id, booking) catch _ { panic("an offer fits its sheet") }
  db.sheets.put(day, sheet)
  db.requests.remove((day, id))
  notices.tell_of_place(edit db, day, id, booking)
}

fn why_closed(db: State, members: Members, day: Date, request: Request) -> Text? {
  student = members.get(request.student_id) else panic("only an invitee is ever removed")
  if student.disabled { return notices.account_disabled }
  if student.role >= Role.supervisor.rank() { return "You're now a supervisor." }
  if request.machine_id is some(id) and db.machines.get(id)?.status.works_on(day) != true {
    return notices.machine_out
  }

  if db.sheet(day).shift_covering(request.period) is none {
    return "The shift was changed, and no longer covers that time."
  }

  none
}

// This reads anyone's card, which main.stet allows under `State.add_to_change`.
fn points_of(db: State, student_id: Str, kind: Kind) -> Points? {
  stored = try db.cards.get(student_id)
  (try stored.read(private_rows.read_as(student_id))).level(kind).points
}
