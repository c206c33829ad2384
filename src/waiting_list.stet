// What the waiting list does by itself, at the end of each change. `before` is how that change
// began, and `decided` is how its mutation left things.
import time { Date }
import server/backend { Tx }
import server/members { Members }
import server/private_rows
import ../share/shop_time { ShopTime }
import ../share/skills { Kind, Points }
import ./notices
import ./request { Request }
import ./roles { Role }
import ./sheet { Booking }
import ./state { State, Waiting, notice_id_for }

part waiting_proofs

// A proof can't follow what the store reports here, so `settle` takes it as a condition.
pub fn edited_days(before: State, decided: State) -> Set<Date> {
  var days = Set<Date>()
  _ = decided.sheets.all_changes(before.sheets, (day, _, _) => {
    _ = days.add(day)
    true
  })

  days
}

// A supervisor's decision may affect any request. A student only affects those on `days`, whose
// sheets they've edited.
pub fn settle(
  before: State,
  edit db: State,
  tx: Tx,
  clock_was: ShopTime,
  clock: ShopTime,
  days: Set<Date>,
) {
  spec is_ready = before.keeps_nobody_waiting(clock_was)
    and has_all_edits(days, before, old db)
    and leaves_little_to_do(before, old db, tx, clock_was, clock)
  claim is_settled(before, old db, db, max(clock_was, clock))
  claim if is_ready { db.keeps_nobody_waiting(clock) }

  // A request that has lapsed stays lapsed, even if this change turns the clock back.
  now = max(clock_was, clock)
  is_supervisor = tx.role >= Role.supervisor.rank()
  keys = oldest_first(before, is_supervisor, days)
  take_turns(before, edit db, tx.members, now, keys)
  prove if is_ready { db.keeps_nobody_waiting(clock) } by {
    leaves_nobody_waiting(before, old db, db, clock_was, clock, keys)
  }
}

fn oldest_first(db: State, is_every_day: Bool, days: Set<Date>) -> List<(Date, Text)> {
  claim every key: (Date, Text) {
    result.has(key) == (db.requests.row(key) is not none and (is_every_day or days.has(key.0)))
  }

  claim is_in_order(result)

  db.requests.keys_in(:all).filter(key => is_every_day or days.has(key.0))
}

// A booking only takes room, so a request that has been passed over can't fit later in the pass.
fn take_turns(
  before: State,
  edit db: State,
  members: Members,
  now: ShopTime,
  keys: [(Date, Text)],
) {
  proved require is_in_order(keys) and has_whole_days(keys, before)
  claim is_settled(before, old db, db, now) and has_no_more_room(old db, db)
  claim have_had_turns(db, now, keys)

  for done, key in keys {
    invariant is_settled(before, old db, db, now) and has_no_more_room(old db, db)
    invariant have_had_turns(db, now, keys[..done])

    request = db.requests.get(key) else continue
    (day, id) = key
    spec turn = db

    take_turn(before, edit db, members, now, Waiting { day, id, request })
    proof settles_further(before, old db, turn, db, now)
    prove every earlier in keys[..done] {
      if turn.requests.row(earlier) is some(passed) {
        not passed.could_be_booked(db, earlier.0, now)
      }
    } by {
      if turn.requests.row(earlier) is some(passed) {
        still_waits(turn, db, earlier.0, passed, now)
      }
    }
  }
}

// The request lapses, is closed, is booked, or else keeps its place.
fn take_turn(before: State, edit db: State, members: Members, now: ShopTime, waiting: Waiting) {
  proved require db.requests.row((waiting.day, waiting.id)) == waiting.request
    and before.requests.row((waiting.day, waiting.id)) is not none

  // Nobody is booked ahead of an older request that fits.
  proved require every older: Text {
    if older < waiting.id
        and before.requests.row((waiting.day, older)) is not none
        and db.requests.row((waiting.day, older)) is some(passed) {
      not passed.could_be_booked(db, waiting.day, now)
    }
  }

  claim is_settled(before, old db, db, now) and has_no_more_room(old db, db)
  claim db.requests.row((waiting.day, waiting.id)) is none
    or (now.is_before(waiting.day, waiting.request.period)
      and not waiting.request.could_be_booked(db, waiting.day, now))

  // A list that closed every request would keep nobody waiting, so these say just what happens.
  spec is_allowed = is_student(members, waiting.request.student_id)
  claim (db.booking(waiting.day, waiting.id) != (old db).booking(waiting.day, waiting.id))
    == (is_allowed and waiting.request.could_be_booked(old db, waiting.day, now))
  claim (db.requests.row((waiting.day, waiting.id)) is not none)
    == (is_allowed
      and may_still_be_met(old db, now, waiting)
      and not waiting.request.could_be_booked(old db, waiting.day, now))
  claim every key: (Date, Text) {
    key == (waiting.day, waiting.id) or db.requests.row(key) == (old db).requests.row(key)
  }

  Waiting { day, id, request } = waiting
  if not now.is_before(day, request.period) {
    db.requests.remove((day, id))
    return
  }

  if why_closed(db, members, day, request) is some(reason) {
    return notices.close_and_tell(edit db, waiting, reason)
  }

  points = points_of(db, request.student_id, request.kind)
    else return notices.close_and_tell(edit db, waiting, notices.unrated_on(request.kind))
  machine_id = request.machine_with_room(db, day, points) else return
  booking = request.booking_on(id, machine_id, points)
  if before.booking(day, id) is not none or db.booking(day, id) is not none {
    panic("a request's id isn't a booking's until it has left the list")
  }

  sheet = db.sheet(day).with_booking(id, booking) catch _ { panic("that machine has room") }
  db.sheets.put(day, sheet)
  db.requests.remove((day, id))
  notices.tell_of_place(edit db, day, id, booking)
}

fn why_closed(db: State, members: Members, day: Date, request: Request) -> Text? {
  student = members.get(request.student_id) else panic("only an invitee is ever removed")
  if student.disabled { return notices.account_disabled }
  if student.role >= Role.supervisor.rank() { return "You're now a supervisor." }
  if request.machine_id is some(id) and db.machines.get(id)?.status.works_on(day) != true {
    return notices.machine_out
  }

  if db.sheet(day).shift_covering(request.period) is none {
    return "The shift was changed, and no longer covers that time."
  }

  none
}

// This reads anyone's card, which main.stet allows under `State.add_to_change`.
fn points_of(db: State, student_id: Str, kind: Kind) -> Points? {
  claim result == db.rating(student_id, kind).points

  stored = try db.cards.get(student_id)
  (try stored.read(private_rows.read_as(student_id))).level(kind).points
}
