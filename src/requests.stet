// A student joins the waiting list, and leaves it.
import calls
import fields
import time { Date }
import server/backend { Now, Tx, User }
import ../share/refusals
import ../share/shop_time { Period, ShopTime, slots_a_day }
import ../share/skills { Kind, Points }
import ./access
import ./account
import ./bookings
import ./machines
import ./notices
import ./request { Request }
import ./sheet { Sheet }
import ./state { Caption, State, Waiting }

const most_requests = 5

pub type Wanted = machine(id: Text) | any_of(Kind)

// `reserved` names the machine if there was room, and then `id` is a booking's.
pub data Joined { id: Text, reserved: Text? }

export mutation join(
  user: User,
  edit db: State,
  edit tx: Tx,
  day: Date,
  wanted: Wanted,
  period: Period,
) -> Joined {
  // It saves the request that was asked for, or else the booking.
  claim if succeeds {
    if result.reserved is none {
      db.requests.row((day, result.id)) is some(saved)
        and (saved.student_id, saved.period) == (user.id, period)
        and is_wanted(wanted, saved.kind, saved.machine_id)
        and (wanted is :machine(_) or saved.machine_id is none)
    } else {
      db.booking(day, result.id) is some(booked)
        and (booked.student_id, booked.period) == (user.id, period)
        and is_wanted(wanted, booked.kind, booked.machine_id)
    }
  }

  access.check_may_wait(user)
  request = request_for(db, user.id, day, wanted, period)
  points = access.points_if_rated(db, user, request.kind)
  now = db.shop_time(tx.now)
  if not now.is_before(day, period) { fail calls.invalid("That time has already begun.") }
  check_sheet_allows(db.sheet(day), request)
  own = db.waiting(now).filter(it => it.request.student_id == user.id)
  if own.first_where(it => it.day == day and it.request.period.overlaps(period)) is some(other) {
    fail calls.invalid(refusals.already_waiting(other.request.period))
  }

  if request.machine_with_room(db, day, points) is some(machine_id) {
    id = bookings.reserve(user, edit db, edit tx, day, machine_id, period)
    return Joined { id, reserved: machines.find(db, machine_id).name }
  }

  if own.size >= most_requests {
    fail calls.invalid("You can have {most_requests} requests waiting. Withdraw one first.")
  }

  id = tx.new_id()
  db.requests.insert((day, id), request)
  Joined { id, reserved: none }
}

spec fn is_wanted(wanted: Wanted, kind: Kind, machine_id: Text?) -> Bool {
  wanted == :any_of(kind) or (wanted is :machine(id) and machine_id == id)
}

fn request_for(db: State, student_id: Str, day: Date, wanted: Wanted, period: Period) -> Request {
  match wanted {
    :any_of(kind) => Request { student_id, kind, machine_id: none, period }
    :machine(id) => {
      kind = machines.find_working(db, id, day).kind
      Request { student_id, kind, machine_id: id, period }
    }
  }
}

fn check_sheet_allows(sheet: Sheet, request: Request) {
  if sheet.shift_covering(request.period) is none {
    fail calls.invalid("A request has to fit within one of the supervisor's shifts.")
  }

  for _, booking in sheet.bookings {
    if booking.student_id == request.student_id and booking.period.overlaps(request.period) {
      fail calls.invalid(refusals.already_booked(booking.period))
    }
  }
}

// `reason` is for a supervisor to give the student.
export mutation withdraw(
  user: User,
  edit db: State,
  edit tx: Tx,
  day: Date,
  id: Text,
  reason: Caption = "",
) {
  claim succeeds
    == ((old db).requests.row((day, id)) is some(was)
      and (was.student_id == user.id or access.is_supervisor(user))
      and (old db).shop_time((old tx).now).is_before(day, was.period))
  claim if succeeds {
    db.requests.row((day, id)) is none and db.requests.differs_only_at(old db.requests, (day, id))
  }

  request = access.request(db, user, db.shop_time(tx.now), day, id)
  if request.student_id == tx.user_id {
    db.requests.remove((day, id))
    return
  }

  told = notices.because("{account.name_of(db, tx.user_id)} removed it", reason)
  notices.close_and_tell(edit db, Waiting { day, id, request }, told)
}

// ## Seeing them

// `older` counts the older requests that overlap its period.
pub data ShownRequest {
  key id: Text,
  day: Date,
  period: Period,
  machine: Text,
  student: Text,
  points: Points,
  lacks_machine: Bool,
  lacks_attention: Bool,
  older: Int,
}

pub ShownRequest is fields.Fields

// Returns the requests within these hours that the user may see, oldest first.
pub fn shown_during(
  db: State,
  user: User,
  now: ShopTime,
  day: Date,
  hours: Period,
) -> List<ShownRequest> {
  claim if succeeds {
    every it in result {
      db.requests.row((day, it.id)) is some(saved)
        and (saved.student_id == user.id or access.is_supervisor(user))
    }
  }

  (sheet, list) = (db.sheet(day), db.waiting_on(day, now))
  var shown = List<ShownRequest>()
  for place, Waiting { id, request, .. } in list {
    Request { student_id, kind, period, .. } = request
    if not hours.covers(period) or not access.may_manage(user, student_id) { continue }
    points = access.card(db, user, student_id).level(kind).points
      else panic("a request is closed when its student loses the rating")
    shown.push(ShownRequest {
      id,
      day,
      period,
      machine: request.machine_name(db),
      student: account.name_of(db, student_id),
      points,
      lacks_machine: request.free_machine(db, day, sheet) is none,
      lacks_attention: not sheet.has_attention_for(period, points),
      older: list[..place].count(other => other.request.period.overlaps(period)),
    })
  }

  shown
}

// Returns the user's own requests, earliest first.
export query mine(user: User, db: State, moment: Now) -> List<ShownRequest> {
  now = db.shop_time(moment)
  own = db.waiting(now).filter(it => it.request.student_id == user.id)
  var shown = List<ShownRequest>()
  for day in Set.of(own.map(it => it.day)) {
    shown.append(shown_during(db, user, now, day, Period { from: 0, to: slots_a_day }))
  }

  shown.sorted_by(it => (it.day, it.period.from))
}
