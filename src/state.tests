// These tests break each rule in `State.rules` on purpose. The mutations never do, so nothing else
// would notice if a rule were weakened or removed.
import ../share/skills { Level }
import ./card { SignOff }
import ./sheet { Shift }
import ./test_shop { hours, march }

const lathe = Machine { name: "Lathe 1", model: "", kind: :lathe }

fn morning_shift() -> Sheet {
  Sheet {}.with_shift("am", Shift { hours: hours(8, 12), points: 6 })
}

fn sample_state() -> State {
  var sample = State {}
  sample.machines.insert("lathe", lathe)
  sample
}

// Returns the name of the rule that this edit of the sample breaks. Sam is the supervisor.
fn broken_by(user_id: Str, make_edit: fn(edit State)) -> Text? {
  role = if user_id == "sam" { Role.supervisor } else { Role.student }
  before = sample_state()
  var after = copy before, tx = saved_state.fake_tx(user_id, Moment.epoch(), role.rank())
  make_edit(edit after)
  saved_state.run_rules(before, after, edit tx)
  tx.broken_rule.map(broken => "{broken.text()}")
}

test "only a supervisor can set someone else's name" {
  expect broken_by(each("ann", "sam"), db => db.names.put("ann", "Ann")) is none
  expect broken_by("bo", db => db.names.put("ann", "Ann"))
    == "only a supervisor can set someone else's name"
}

test "only a supervisor can change the shop" {
  user = each("sam", "ann")
  rule: Text? = if user == "ann" { "only a supervisor can change the shop" } else { none }
  expect broken_by(user, db => db.machines.put("another", lathe)) == rule
  expect broken_by(user, db => db.time_zone = "Asia/Tokyo") == rule
  expect broken_by(user, db => db.sheets.put(march(2), morning_shift())) == rule
}

test "a machine is never removed, and keeps its kind" {
  rule = "a machine is never removed, and keeps its kind"
  expect broken_by("sam", db => db.machines.remove("lathe")) == rule
  expect broken_by("sam", db => db.machines.put("lathe", Machine { ..lathe, kind: :mill })) == rule
}

fn set_level(edit db: State, student_id: Str, kind: Kind, level: Level) {
  sign_off = SignOff { kind, level, supervisor_id: "sam", day: march(1), note: "" }
  db.cards.put(student_id, Private(student_id, Card {}.signed(sign_off)))
}

test "only a supervisor can change a rating, and never their own" {
  rule = "only a supervisor can change a rating, and never their own"
  expect broken_by("sam", db => set_level(edit db, "cy", :lathe, :practiced)) is none
  expect broken_by(each("cy", "bo"), db => set_level(edit db, "cy", :lathe, :practiced)) == rule
  expect broken_by("sam", db => set_level(edit db, "sam", :lathe, :practiced)) == rule
}
