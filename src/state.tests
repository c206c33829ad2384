// These tests break each rule in `State.rules` on purpose. The mutations never do, so nothing else
// would notice if a rule were weakened or removed.
import ../share/shop_time { Period }
import ../share/skills { Level, Points }
import ./card { SignOff }
import ./sheet { Booking, Obstacle, Shift, ShiftProblem }
import ./test_shop { hours, march }

const lathe = Machine { name: "Lathe 1", model: "", kind: :lathe }

fn morning_shift() -> Sheet {
  Sheet {}.with_shift("am", Shift { hours: hours(7, 13), points: 6 })
}

fn booking(student_id: Str, during: Period, points: Points = 3) -> Booking {
  Booking { student_id, machine_id: "lathe", kind: :lathe, period: during, points }
}

fn put_booking(edit db: State, id: Str, saved: Booking) {
  db.sheets.put(march(1), db.sheet(march(1)).with_booking(id, saved))
}

fn end_booking(edit db: State, id: Str, hour: Int) {
  db.sheets.put(march(1), db.sheet(march(1)).ending(id, 2 * hour))
}

// It's 9:00. Ann and Bo are beginners on the lathe. She's on it now, and has it again at 11:00.
fn sample_state() -> State {
  var sample = State {}
  sample.machines.insert("lathe", lathe)
  sample.machines.insert("old", Machine { ..lathe, status: :retired })
  for student_id in ["ann", "bo"] { set_level(edit sample, student_id, :lathe, :beginner) }
  sample.sheets.put(march(1), morning_shift())
  put_booking(edit sample, "now", booking("ann", hours(8, 10)))
  put_booking(edit sample, "later", booking("ann", hours(11, 12)))
  tell(edit sample, "bo", "lost")
  sample
}

// Returns the name of the rule that this edit of the sample breaks. Sam is the supervisor.
fn broken_by(user_id: Str, make_edit: fn(edit State) fails Obstacle | ShiftProblem) -> Text? {
  broken_from(sample_state(), user_id, make_edit)
}

fn broken_from(
  before: State,
  user_id: Str,
  make_edit: fn(edit State) fails Obstacle | ShiftProblem,
) -> Text? {
  role = if user_id == "sam" { Role.supervisor } else { Role.student }
  var after = copy before
  var tx = saved_state.fake_tx(user_id, march(1).start_of_day() + 9h, role.rank())
  make_edit(edit after)
  saved_state.run_rules(before, after, edit tx)
  tx.broken_rule.map(broken => "{broken.text()}")
}

test "only a supervisor can set someone else's name" {
  expect broken_by(each("ann", "sam"), db => db.names.put("ann", "Ann")) is none
  expect broken_by("bo", db => db.names.put("ann", "Ann"))
    == "only a supervisor can set someone else's name"
}

test "only a supervisor can change the shop" {
  user = each("sam", "ann")
  rule: Text? = if user == "ann" { "only a supervisor can change the shop" } else { none }
  expect broken_by(user, db => db.machines.put("another", lathe)) == rule
  expect broken_by(user, db => db.time_zone = "Africa/Abidjan") == rule
  expect broken_by(user, db => db.clock_held_at = ShopTime { day: march(1), slot: 18 }) == rule
  expect broken_by(user, db => db.sheets.put(march(2), morning_shift())) == rule
}

test "the clock is never turned back once a booking has begun" {
  expect broken_by("sam", db => db.time_zone = "America/Chicago")
    == "the clock is never turned back once a booking has begun"
  expect broken_from(State {}, "sam", db => db.time_zone = "America/Chicago") is none
}

test "the clock is never put forward into a booking" {
  rule = "the clock is never put forward into a booking"
  expect broken_by("sam", db => db.time_zone = each("Europe/Paris", "Asia/Tokyo")) == rule

  // Once Ann has left the lathe, the clock can go as far as the half hour before her next booking.
  var before = sample_state()
  end_booking(edit before, "now", 9)
  jump_to = each(
    ShopTime { day: march(1), slot: 21 },
    ShopTime { day: march(1), slot: 22 },
    ShopTime { day: march(2), slot: 0 },
  )
  broken = broken_from(before, "sam", db => db.clock_held_at = jump_to)
  if jump_to.slot == 21 { expect broken is none } else { expect broken == rule }
}

test "a half hour that's over keeps its points" {
  rewritten = Shift { hours: hours(7, 13), points: each(3, 12) }
  expect broken_by(
    "sam",
    db => db.sheets.put(march(1), db.sheet(march(1)).with_shift("am", rewritten)),
  ) == "a half hour that's over keeps its points"
}

test "a machine is never removed, and keeps its kind" {
  rule = "a machine is never removed, and keeps its kind"
  expect broken_by("sam", db => db.machines.remove("lathe")) == rule
  expect broken_by("sam", db => db.machines.put("lathe", Machine { ..lathe, kind: :mill })) == rule
}

fn set_level(edit db: State, student_id: Str, kind: Kind, level: Level) {
  sign_off = SignOff { kind, level, supervisor_id: "sam", day: march(1), note: "" }
  db.cards.put(student_id, Private(student_id, Card {}.signed(sign_off)))
}

test "only a supervisor can change a rating, and never their own" {
  rule = "only a supervisor can change a rating, and never their own"
  expect broken_by("sam", db => set_level(edit db, "cy", :lathe, :practiced)) is none
  expect broken_by(each("cy", "bo"), db => set_level(edit db, "cy", :lathe, :practiced)) == rule
  expect broken_by("sam", db => set_level(edit db, "sam", :lathe, :practiced)) == rule
}

test "a student books and cancels only for themselves" {
  rule = "a student books and cancels only for themselves"
  for_bo = booking("bo", hours(10, 11))
  expect broken_by("bo", db => put_booking(edit db, "new", for_bo)) is none
  expect broken_by(each("ann", "sam"), db => put_booking(edit db, "new", for_bo)) == rule
  expect broken_by("ann", db => end_booking(edit db, each("now", "later"), 9)) is none
  expect broken_by("bo", db => end_booking(edit db, each("now", "later"), 9)) == rule
}

test "a booking takes its rating's points" {
  fair = booking("bo", hours(10, 11))
  wrong = each(
    Booking { ..fair, points: 1 },
    Booking { ..fair, student_id: "cy" },
    Booking { ..fair, machine_id: "nothing" },
  )
  expect broken_by(wrong.student_id, db => put_booking(edit db, "new", wrong))
    == "a booking takes its rating's points"
}

test "a booking stays put" {
  moved =
    each(booking("ann", hours(11, 13)), booking("ann", hours(10, 11)), booking("bo", hours(11, 12)))
  expect broken_by("ann", db => put_booking(edit db, "later", moved)) == "a booking stays put"
}

test "the past is never changed" {
  rule = "the past is never changed"
  expect broken_by("bo", db => put_booking(edit db, "new", booking("bo", hours(7, 8)))) == rule
  expect broken_by("ann", db => end_booking(edit db, "now", 8)) == rule
}

fn tell(edit db: State, student_id: Text, id: Text) {
  db.notices.put((student_id, id), Notice {
    day: march(1),
    period: hours(8, 9),
    machine: "",
    reason: "",
  })
}

test "nobody loses a booking untold" {
  (id, told) = (each("now", "later"), each("ann", "bo"))
  rule: Text? = if told == "ann" { none } else { "nobody loses a booking untold" }
  expect broken_by("sam", db => {
    end_booking(edit db, id, 9)
    tell(edit db, told, id)
  }) == rule
}

test "only a supervisor or the waiting list leaves a notice, and only its student dismisses it" {
  rule = "only a supervisor or the waiting list leaves a notice, and only its student dismisses it"
  expect broken_by("bo", db => tell(edit db, "ann", "later")) == rule
  expect broken_by(each("ann", "sam"), db => db.notices.remove(("bo", "lost"))) == rule
  expect broken_by("bo", db => db.notices.remove(("bo", "lost"))) is none

  // A request's notice only goes to its student, as it leaves the list.
  expect broken_from(with_bo_waiting(), "ann", db => tell_of_wish(edit db, "bo")) == rule
  expect broken_from(with_bo_waiting(), "bo", db => {
    db.requests.remove((march(1), "wish"))
    tell_of_wish(edit db, "ann")
  }) == rule
}

fn set_points(edit db: State, id: Str, points: Points) {
  db.sheets.put(march(1), db.sheet(march(1)).repriced(id, points, 18, "rest"))
}

test "only a rating changes a booking's points" {
  rule = "only a rating changes a booking's points"
  expect broken_by(each("ann", "sam"), db => set_points(edit db, "later", 1)) == rule
  expect broken_by("sam", db => {
    set_level(edit db, "ann", :lathe, :improving)
    set_points(edit db, "later", 1)
  }) == rule
}

test "a rating changes just that student's bookings on that kind" {
  rule = "a rating changes just that student's bookings on that kind"
  expect broken_by("sam", db => {
    set_level(edit db, "ann", :lathe, :practiced)
    set_points(edit db, "later", 1)
  }) is none

  expect broken_by("sam", db => set_level(edit db, "ann", :lathe, each(Level.practiced, :unrated)))
    == rule
  expect broken_by("sam", db => {
    set_level(edit db, each("ann", "bo"), :lathe, :practiced)
    end_booking(edit db, "later", 9)
    tell(edit db, "ann", "later")
  }) == rule
}

test "a lowered rating cancels a booking only if it no longer fits" {
  // Ann takes 3 of the 6 points at 11:00, and Cy takes 1. Di's booking leaves 3 for Cy, or just 2.
  (di_from, is_room) = each((12, true), (11, false))
  var before = sample_state()
  set_level(edit before, "cy", :lathe, :practiced)
  put_booking(edit before, "cy's", Booking { ..booking("cy", hours(11, 12), 1), machine_id: "b" })
  put_booking(edit before, "di's", Booking {
    ..booking("di", hours(di_from, 13), 1),
    machine_id: "c",
  })

  name = "a rating changes just that student's bookings on that kind"
  rule: Text? = if is_room { name } else { none }
  expect broken_from(before, "sam", db => {
    set_level(edit db, "cy", :lathe, :beginner)
    end_booking(edit db, "cy's", 9)
    tell(edit db, "cy", "cy's")
  }) == rule
}

// It's 9:00, and Cy, who is practiced, has the second lathe from 8:00 to 11:00.
fn with_cy_at_work() -> State {
  var db = sample_state()
  db.machines.insert("b", lathe)
  set_level(edit db, "cy", :lathe, :practiced)
  put_booking(edit db, "cy's", cys(hours(8, 11), 1))
  db
}

fn cys(during: Period, points: Points) -> Booking {
  Booking { ..booking("cy", during, points), machine_id: "b" }
}

test "a lowered rating reaches the booking that's under way, and ends it only if it must" {
  rule = "a rating changes just that student's bookings on that kind"
  level = each(Level.improving, :unrated)
  expect broken_from(with_cy_at_work(), "sam", db => set_level(edit db, "cy", :lathe, level))
    == rule

  if_ended: Text? = if level is :unrated { none } else { rule }
  expect broken_from(with_cy_at_work(), "sam", db => {
    set_level(edit db, "cy", :lathe, level)
    end_booking(edit db, "cy's", 9)
    tell(edit db, "cy", "cy's")
  }) == if_ended
}

test "a booking is only cut in two for a new rating, and its rest goes on unchanged at those points" {
  for_others = "a student books and cancels only for themselves"
  cases: List<(Level, Booking, Text?)> = [
    (:improving, cys(hours(9, 11), 2), none),
    (:improving, cys(hours(9, 11), 3), "a booking takes its rating's points"),
    (:practiced, cys(hours(9, 11), 2), for_others),
    (:improving, cys(hours(9, 10), 2), for_others),
    (:improving, cys(hours(9, 12), 2), for_others),
    (:improving, cys(hours(10, 11), 2), for_others),
    (:improving, Booking { ..cys(hours(9, 11), 2), machine_id: "old" }, for_others),
  ]

  for (level, rest, rule) in cases {
    expect broken_from(with_cy_at_work(), "sam", db => {
      set_level(edit db, "cy", :lathe, level)
      end_booking(edit db, "cy's", 9)
      put_booking(edit db, "rest", rest)
    }) == rule
  }
}

test "a promotion doesn't reach a booking that has just begun" {
  var before = sample_state()
  put_booking(edit before, "bo's", Booking { ..booking("bo", hours(9, 10)), machine_id: "b" })
  expect broken_from(before, "sam", db => {
    set_level(edit db, "bo", :lathe, :practiced)
    set_points(edit db, "bo's", 1)
  }) == "only a rating changes a booking's points"
}

test "nobody is booked on a machine that's out of service" {
  rule = "nobody is booked on a machine that's out of service"
  down = Machine { ..lathe, status: :down(march(2)) }
  expect broken_by("sam", db => db.machines.put("lathe", down)) == rule
  on_old_lathe = Booking { ..booking("bo", hours(10, 11)), machine_id: "old" }
  expect broken_by("bo", db => put_booking(edit db, "new", on_old_lathe)) == rule
}

// ## Moving

// The sample, with a second lathe and a mill.
fn with_idle_machines() -> State {
  var db = sample_state()
  db.machines.insert("b", lathe)
  db.machines.insert("mill", Machine { ..lathe, kind: :mill })
  db
}

// It's 9:00, so "now" is cut in two.
fn move_booking(edit db: State, id: Str, machine_id: Str) {
  moved_id: Str = if id == "now" { "rest" } else { id }
  db.sheets.put(march(1), db.sheet(march(1)).moved(id, machine_id, 18, moved_id))
}

test "only a supervisor moves a booking, to a working machine of its kind, and its student is told" {
  rule =
    "only a supervisor moves a booking, to a working machine of its kind, and its student is told"
  var before = with_idle_machines()
  tell(edit before, "ann", "earlier")
  id = each("now", "later")
  expect broken_from(before, each("ann", "sam"), db => move_booking(edit db, id, "b")) == rule

  // Older rules are the first to refuse a new booking on the wrong machine.
  cases: List<(Str, Str, Text?)> = [
    ("b", "ann", none),
    ("b", "bo", rule),
    ("mill", "ann", if id == "now" { "a booking takes its rating's points" } else { rule }),
    (
      "old",
      "ann",
      if id == "now" { "nobody is booked on a machine that's out of service" } else { rule },
    ),
  ]

  for (machine_id, told, broken) in cases {
    expect broken_from(before, "sam", db => {
      move_booking(edit db, id, machine_id)
      tell(edit db, told, "move")
    }) == broken
  }
}

test "a student can't move their booking, even in a change that leaves them a notice" {
  before = with_idle_machines()
  var after = copy before
  move_booking(edit after, each("now", "later"), "b")
  tell(edit after, "ann", "move")
  var tx = saved_state.fake_tx("ann", march(1).start_of_day() + 9h)
  tx.skip_proof()
  rules.guard_bookings(before, after, edit tx, false, before.shop_time(tx.now))
  expect tx.broken_rule is some(broken) and "{broken.text()}".starts_with("only a supervisor moves")
}

test "a move changes only the machine, and not in a half hour that's over" {
  for_others = "a student books and cancels only for themselves"
  cases: List<(Str, Booking, Text)> = [
    ("later", booking("ann", Period { from: 22, to: 23 }), "a booking stays put"),
    ("later", booking("ann", hours(11, 12), 2), "a booking stays put"),
    ("later", booking("bo", hours(11, 12)), "a booking stays put"),
    ("now", booking("ann", hours(8, 10)), "the past is never changed"),
    ("rest", booking("ann", Period { from: 18, to: 19 }), for_others),
    ("rest", booking("ann", Period { from: 19, to: 20 }), for_others),
    ("rest", booking("ann", hours(9, 11)), for_others),
    ("rest", booking("ann", hours(9, 10), 2), for_others),
    ("rest", booking("bo", hours(9, 10)), for_others),
  ]

  for (id, moved, rule) in cases {
    expect broken_from(with_idle_machines(), "sam", db => {
      if id == "rest" { end_booking(edit db, "now", 9) }
      put_booking(edit db, id, Booking { ..moved, machine_id: "b" })
      tell(edit db, moved.student_id, "move")
    }) == rule
  }
}

// ## The waiting list

fn request(student_id: Str, during: Period) -> Request {
  Request { student_id, kind: :lathe, machine_id: "lathe", period: during }
}

// Bo waits for the lathe from 11:00 to 12:00, when Ann has it.
fn with_bo_waiting() -> State {
  var db = sample_state()
  db.requests.put((march(1), "wish"), request("bo", hours(11, 12)))
  db
}

test "a student waits only for themselves, and a request is never edited" {
  rule = "a student waits only for themselves, and a request is never edited"
  wish = request("bo", hours(11, 13))
  expect broken_by("bo", db => db.requests.put((march(1), "wish"), wish)) is none
  expect broken_by(each("ann", "sam"), db => db.requests.put((march(1), "wish"), wish)) == rule
  expect broken_from(with_bo_waiting(), "bo", db => db.requests.put((march(1), "wish"), wish))
    == rule
}

fn tell_of_wish(edit db: State, student_id: Text) {
  tell(edit db, student_id, notice_id_for("wish"))
}

test "nobody loses a request untold" {
  rule = "nobody loses a request untold"
  expect broken_from(with_bo_waiting(), "bo", db => db.requests.remove((march(1), "wish"))) is none
  expect broken_from(with_bo_waiting(), each("ann", "sam"), db => {
    db.requests.remove((march(1), "wish"))
  }) == rule

  var lapsed = sample_state()
  lapsed.requests.put((march(1), "wish"), request("bo", hours(9, 10)))
  expect broken_from(lapsed, "ann", db => db.requests.remove((march(1), "wish"))) is none
}

// What may be missing when Ann cancels, and Bo is given her place.
type Slip = no_slip | still_waits | untold

test "the list books a student only for what they asked, just once, and tells them" {
  asked = booking("bo", hours(11, 12))
  cases: List<(Booking, Slip)> = [
    (asked, :no_slip),
    (asked, :still_waits),
    (asked, :untold),
    (booking("bo", hours(11, 13)), :no_slip),
    (Booking { ..asked, period: Period { from: 22, to: 23 } }, :no_slip),
    (Booking { ..asked, machine_id: "b" }, :no_slip),
    (booking("cy", hours(11, 12)), :no_slip),
  ]

  // This tests the rule by itself, since `run_rules` would have the list finish the job first.
  before = with_bo_waiting()
  for (given, slip) in cases {
    var after = copy before
    end_booking(edit after, "later", 9)
    put_booking(edit after, "wish", given)
    if slip != :still_waits { after.requests.remove((march(1), "wish")) }
    if slip != :untold { tell_of_wish(edit after, "bo") }

    var tx = saved_state.fake_tx("ann", march(1).start_of_day() + 9h)
    tx.skip_proof()
    rules.guard_bookings(before, after, edit tx, false, before.shop_time(tx.now))
    broken = tx.broken_rule.map(it => "{it.text()}")
    if given == asked and slip == :no_slip {
      expect broken is none
    } else {
      expect broken == "a student books and cancels only for themselves"
    }
  }
}
