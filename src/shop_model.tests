// Runs generated days in the shop against the real server and a plain list of bookings, and
// compares them after each step. The list is written from NOTES.md, and shares no code with the
// server.
import calls { Seen }
import server/scenarios { TestClient, kill, start, wait }
import ../share/shop_time { Period }
import ../share/skills { Kind, Level }
import ./bookings
import ./machines
import ./main { play }
import ./students
import ./test_shop { Shop, march, open_shop, rate, reasons_given }

type Three = Int where 0 <= it <= 2
type Four = Int where 0 <= it <= 3

type Step =
  | reserve(student: Three, machine: Four, start: Four, extra_slots: Four)
  | cancel(which: Three, by_supervisor: Bool)
  | rate(student: Three, kind: Kind, level: Level)
  | retire(machine: Four)
  | half_hour_passes
  | crash

type Steps = List<Step> where it.size <= 14

const machine_names: [Str] = ["Lathe 1", "Lathe 2", "Mill 1", "Mill 2"]
const shift_points = 5

// Times are in half hours from the start of the shift. A rating of 0 points is no rating.
data Line { id: Text, student: Int, machine: Int, from: Int, to: Int, points: Int }

data Model {
  now: Int = -1,
  lines: List<Line> = [],
  points: List<List<Int>> = [[3, 3], [2, 2], [1, 1]],  // by student and kind
  retired: List<Int> = [],
  notices: List<Int> = [0, 0, 0],
}

fn Model.load(self, slot: Int) -> Int {
  @lines.filter(line => line.from <= slot < line.to).sum(line => line.points)
}

fn Model.accepts(self, wanted: Line) -> Bool {
  if wanted.points == 0 or wanted.from < @now or @retired.has(wanted.machine) { return false }
  for slot in wanted.from..wanted.to {
    if @load(slot) + wanted.points > shift_points { return false }
    for line in @lines.filter(it => it.from <= slot < it.to) {
      if line.student == wanted.student or line.machine == wanted.machine { return false }
    }
  }

  true
}

fn Model.unfinished(self) -> List<Line> { @lines.filter(line => line.to > @now) }

fn Model.end(edit self, ended: Line, is_told: Bool) {
  @lines.retain(line => line.id != ended.id)
  if ended.from < @now { @lines.push(Line { ..ended, to: @now }) }
  if is_told { @notices[ended.student] += 1 }
}

fn Model.rate(edit self, student: Int, kind: Int, points: Int) {
  @points[student][kind] = points
  for line in copy @lines {
    if line.student != student or line.machine / 2 != kind or line.from <= @now { continue }
    @lines.retain(other => other.id != line.id)
    repriced = Line { ..line, points }
    if @accepts(repriced) { @lines.push(repriced) } else { @notices[student] += 1 }
  }
}

fn take_step(edit model: Model, shop: Shop, people: [TestClient], step: Step) {
  match step {
    :reserve(student, machine, from, extra_slots) => {
      (to, points) = (from + 1 + extra_slots, model.points[student][machine / 2])
      line = Line { id: "", student, machine, from, to, points }
      call = shop.reserve(machine_names[machine], Period { from: 18 + from, to: 18 + to })
      if model.accepts(line) {
        model.lines.push(Line { ..line, id: people[student].send(call) })
      } else {
        expect people[student].send(call) fails e and e.kind is :invalid
      }
    }
    :cancel(which, by_supervisor) => {
      line = copy (model.unfinished().get(which) else return)
      sender = if by_supervisor { shop.supervisor } else { people[line.student] }
      sender.send(Server.bookings.cancel(march(2), line.id))
      model.end(line, is_told: by_supervisor)
    }
    :rate(student, kind, level) => {
      points = [0, 3, 2, 1][Int(level)]
      if points == model.points[student][Int(kind)] { return }
      rate(shop.supervisor, people[student], kind, level)
      model.rate(student, Int(kind), points)
    }
    :retire(machine) => {
      asking = Server.machines.status_change(shop.machine_ids[machine_names[machine]], :retired)
      shop.supervisor.send(Server.machines.set_status(Seen.of(shop.supervisor.send(asking))))
      model.retired.push(machine)
      for line in model.unfinished().filter(it => it.machine == machine) {
        model.end(line, is_told: true)
      }
    }
    :half_hour_passes => if model.now < 6 {
      wait(30m)
      model.now += 1
    }
    :crash => {
      kill()
      start([])
    }
  }
}

fn compare(model: Model, shop: Shop, people: [TestClient]) {
  loads = shop.loads()
  expect loads == List.filled_by(8, slot => model.load(slot))
  expect loads.all(load => load <= shift_points)
  for student, person in people {
    own = model.unfinished().filter(line => line.student == student).sorted_by(line => line.from)
    shown = person.send(Server.students.my_progress()).upcoming
    expect shown.map(it => (copy it.id, Int(it.points))) == own.map(it => (copy it.id, it.points))
    expect reasons_given(person).size == model.notices[student]
  }
}

// Each run begins with the shift full at 10:00, so that even a few steps meet the limit.
const opening: [Step] = [:reserve(0, 0, 2, 1), :reserve(1, 2, 0, 2), :reserve(2, 1, 3, 1)]

test "the server agrees with a plain list of bookings" (steps: Steps) with scenarios {
  set_time_limit(120s)
  play(() => {
    shop = open_shop(points: shift_points)
    people = [
      shop.student("ann", :beginner), shop.student("bo", :improving),
      shop.student("cy", :practiced),
    ]
    wait(23h + 31m)
    var model = Model {}
    for step in opening + steps {
      take_step(edit model, shop, people, step)
      compare(model, shop, people)
    }
  })
}
