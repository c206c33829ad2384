// Takes runs of steps, some of them generated, in the real server and in paper_shop.tests, and
// compares the two after each step.
import server/scenarios { checkpoint, wait }
import ../share/skills { Kind, Level }
import ./account { joined, signed_in }
import ./machines { Details }
import ./main { play }
import ./model_comparing { compare_mail, compare_screens }
import ./model_steps { Day, Hours, Shops, Six, Step, Three, Zone, names }
import ./paper_shop { PaperShop, Person }
import ./shifts
import ./test_shop { id_of }

// Each begins at 8:30 pm on Monday.
const opening: [Step] = [
  :rate(0, :lathe, :beginner),
  :rate(0, :mill, :beginner),
  :rate(1, :lathe, :improving),
  :rate(1, :mill, :improving),
  :rate(2, :lathe, :practiced),
  :rate(2, :mill, :practiced),
  :post(:monday, Hours { start: 0, extra_slots: 5 }, 3, true),
  :post(:tuesday, Hours { start: 0, extra_slots: 3 }, 2, false),
]

// These fill the shifts at times, so that even a few steps meet the limit.
const first_bookings: [Step] = [
  :reserve(0, 0, :monday, 2, 1),
  :reserve(1, 2, :monday, 0, 2),
  :reserve(2, 1, :monday, 3, 2),
  :reserve(2, 1, :tuesday, 0, 2),
  :reserve(0, 2, :tuesday, 1, 1),
  :reserve(2, 0, :next_monday, 0, 0),
]

fn compare_through(steps: [Step], booked: [Step] = first_bookings, requests: [Step] = []) {
  play(() => {
    (admin, clients) = (signed_in("admin"), names.map(name => joined(name)))
    admin.send(Server.shifts.set_time_zone(Zone.new_york.title))
    machine_ids = List.filled_by(4, machine => {
      admin.send(Server.machines.add(Kind.all[machine / 2], Details {
        name: "{machine}",
        model: "",
      }))
    })

    wait(16h + 31m)
    paper = PaperShop { now: 41, wall: 41, people: List.filled(3, Person { points: [0, 0] }) }
    var shops = Shops {
      paper,
      admin,
      student_ids: clients.map(it => id_of(it)),
      clients,
      machine_ids,
    }

    for step in opening { shops.take_step(step) }
    for step in booked { shops.take_step(step) }
    for step in requests { shops.take_step(step) }
    expect shops.paper.lines.size == booked.size and shops.paper.wishes.size == requests.size
    for step in steps {
      (before, since) = (copy shops.paper, checkpoint())
      shops.take_step(step)
      compare_screens(shops)
      compare_mail(shops, before, since)
    }
  })
}

type Steps = List<Step> where it.size <= 24

test "the server agrees with a plain list of bookings" (steps: Steps) with scenarios {
  set_time_limit(120s)
  compare_through(steps)
}

test "they agree through a night that has every kind of step" with scenarios {
  set_time_limit(120s)
  compare_through([
    :set_zone(:chicago),
    :set_zone(:new_york),
    :set_zone(:st_johns),
    :pass(1),
    :rate(1, :mill, :practiced),
    :rate(2, :lathe, :beginner),
    :set_zone(:st_johns),
    :pass(3),
    :pass(0),
    :set_zone(:chicago),
    :crash,
    :cancel(0, 1),
    :toggle_role(1),
    :rate(1, :mill, :beginner),
    :cancel(0, 1),
    :move(3, 0, 1),
    :toggle_role(1),
    :move(3, 1, 1),
    :take_out(2, :next_monday),
    :dismiss(0),
    :pass(2),
    :move_over(5),
    :change_shift(2, Hours { start: 0, extra_slots: 5 }, 4),
    :reserve(1, 3, :tuesday, 0, 2),
    :reserve(0, 0, :tuesday, 1, 2),
    :put_back(2),
    :pass(1),
    :toggle_disabled(1),
    :toggle_disabled(1),
    :retire(1),
    :dismiss_all(2, 0),
    :take_out(0, :tuesday),
    :cancel_shift(2),
    :post(:tuesday, Hours { start: 3, extra_slots: 2 }, 0, true),
    // Next Monday, Ann is given Bo's mill from the list, and Cy gives up waiting for it.
    :reserve(1, 3, :next_monday, 2, 1),
    :wait(0, 3, false, :next_monday, 2, 1),
    :wait(2, 3, false, :next_monday, 3, 0),
    :withdraw(1, 2),
    :cancel_newest(1),
    :move_newest,
  ])
}

// At 10:00 pm Ann's booking is in its first half hour, Bo's is in its last, and Cy's is next.
test "they agree on any two sign-offs while bookings are under way" (
  student: Three,
  extra_half_hours: Three,
  first: Level,
  second: Level,
) with scenarios {
  set_time_limit(120s)
  kind = if student == 1 { Kind.mill } else { Kind.lathe }
  compare_through([
    :pass(2),
    :rate(student, kind, first),
    :pass(extra_half_hours),
    :rate(student, kind, second),
  ])
}

// Bo's booking begins at 9:00 pm and ends at 10:30, and the other mill is idle.
test "they agree on two moves of a booking, whenever they come and whatever follows"
    with scenarios {
  set_time_limit(120s)
  compare_through([
    :pass(each(0, 1)),
    :move_over(1),
    each(Step.pass(0), Step.rate(1, :mill, :practiced), Step.rate(1, :mill, :beginner)),
    :move_over(each(5, 6)),
    :pass(0),
    each(Step.retire(2), Step.retire(3)),
  ])
}

// Monday's shift takes 2, 2, 5, 4, 1 and 1 of its 5 points. After each change, Bo tries to book its
// last half hour, or Cy's rating is lowered.
test "they agree on any two changes to the points of a shift that's under way" (
  extra_half_hours: Three,
  first: Six,
  second: Six,
) with scenarios {
  set_time_limit(120s)
  whole = Hours { start: 0, extra_slots: 5 }
  compare_through([
    :pass(3),
    :change_shift(0, whole, first),
    :reserve(1, 3, :monday, 5, 0),
    :pass(extra_half_hours),
    :change_shift(0, whole, second),
    :rate(2, :lathe, :beginner),
  ])
}

test "they agree on each kind of decision that costs a student several bookings" with scenarios {
  set_time_limit(120s)
  decision = each(
    Step.rate(2, :lathe, :unrated),
    Step.rate(2, :lathe, :beginner),
    Step.take_out(1, none),
    Step.retire(1),
    Step.cancel_shift(0),
    Step.toggle_disabled(2),
  )
  compare_through([:reserve(2, 1, :monday, 0, 0), :pass(0), decision, :dismiss_all(2, 1)])
}

// What a supervisor does to the shifts and the clock while nothing is booked.
type SetupStep =
  | change_shift(which: Three, hours: Hours, extra_points: Six)
  | cancel_shift(which: Three)
  | post(day: Day, hours: Hours, extra_points: Six)
  | set_zone(Zone)
  | pass

type SetupSteps = List<SetupStep> where it.size <= 10

fn SetupStep.step(self) -> Step {
  match self {
    :change_shift(which, hours, extra_points) => :change_shift(which, hours, extra_points)
    :cancel_shift(which) => :cancel_shift(which)
    :post(day, hours, extra_points) => :post(day, hours, extra_points, false)
    :set_zone(zone) => :set_zone(zone)
    :pass => :pass(1)
  }
}

// St. John's is as far east as these go, and Chicago as far west. Monday's shift is under way there
// when it's first changed or canceled.
test "they agree on whatever was done to the shifts before the clock went back" (
  extra_half_hours: Three,
  extra_points: Six?,
  steps: SetupSteps,
) with scenarios {
  set_time_limit(120s)
  whole = Hours { start: 0, extra_slots: 5 }
  decision = extra_points.map(it => Step.change_shift(0, whole, it)) else :cancel_shift(0)
  first: List<Step> = [:set_zone(:st_johns), :pass(extra_half_hours), decision]
  last: List<Step> = [:set_zone(:chicago), :reserve(0, 0, :monday, 3, 1)]
  compare_through(first + steps.map(it => it.step()) + last, booked: [])
}

// The clock goes from 12:30 am on Tuesday back to 10:00 pm on Monday.
test "they agree when the clock goes back past midnight" with scenarios {
  set_time_limit(120s)
  whole = Hours { start: 0, extra_slots: 5 }
  compare_through(
    [
      :set_zone(:st_johns),
      :pass(2),
      each(Step.change_shift(0, whole, 0), Step.cancel_shift(0)),
      :pass(1),
      each(Step.change_shift(2, whole, 5), Step.cancel_shift(1), Step.cancel_shift(2)),
      :set_zone(:chicago),
      :reserve(0, 0, :monday, 3, 1),
      :reserve(0, 0, :tuesday, 0, 0),
    ],
    booked: [],
  )
}

// What can happen to Cy's place from the list, which is lathe 0 for 9:00–10:30 pm.
const turns_of_fate: [Step] = [
  :pass(0),
  :cancel_newest(none),
  :cancel_newest(2),
  :move_newest,
  :rate(2, :lathe, :improving),
  :rate(2, :lathe, :beginner),
  :rate(2, :lathe, :unrated),
  :reserve(2, 0, :monday, 1, 1),
  :reserve(2, 0, :monday, 2, 0),
  :retire(0),
  :cancel_shift(0),
]

type Turn = Int where 0 <= it <= 10
type Turns = List<Turn> where it.size <= 6

test "they agree on what a notice says of a place, whatever becomes of it" (
  early: Turn,
  later: Turns,
) with scenarios {
  set_time_limit(120s)
  begun: List<Step> = [:cancel(0, 0), :pass(0), turns_of_fate[early], :pass(0)]
  last: List<Step> = [:cancel_newest(none)]
  compare_through(
    begun + later.map(turn => turns_of_fate[turn]) + last,
    booked: [:reserve(0, 0, :monday, 0, 2)],
    requests: [:wait(2, 0, false, :monday, 0, 2)],
  )
}

// None of these fits after the opening, and some compete for one machine or for the same points.
const queue: [Step] = [
  :wait(2, 2, true, :monday, 2, 0),
  :wait(1, 1, false, :monday, 3, 1),
  :wait(0, 2, false, :monday, 0, 1),
  :wait(2, 2, false, :monday, 0, 1),
  :wait(1, 0, true, :tuesday, 1, 1),
  :wait(0, 1, false, :monday, 4, 1),
  :wait(0, 0, false, :next_monday, 0, 0),
  :wait(1, 0, false, :next_monday, 0, 1),
]

test "they agree while students are waiting" (steps: Steps) with scenarios {
  set_time_limit(120s)
  compare_through(steps, requests: queue)
}

test "they agree on each kind of change that books or closes a request" with scenarios {
  set_time_limit(120s)
  change = each(
    Step.cancel(0, 0),
    Step.cancel(1, none),
    Step.cancel(2, 2),
    Step.cancel(5, 2),
    Step.move_over(1),
    Step.move_over(5),
    Step.rate(0, :lathe, :practiced),
    Step.rate(1, :lathe, :beginner),
    Step.rate(2, :lathe, :unrated),
    Step.take_out(1, :tuesday),
    Step.retire(2),
    Step.change_shift(0, Hours { start: 0, extra_slots: 5 }, 5),
    Step.cancel_shift(0),
    Step.toggle_disabled(2),
    Step.toggle_role(1),
    Step.withdraw(2, none),
    Step.reserve(0, 3, :monday, 5, 0),
    Step.set_zone(:chicago),
  )
  compare_through(
    [change, :pass(1), :put_back(1), :cancel(1, none), :cancel(0, none)],
    requests: queue,
  )
}
