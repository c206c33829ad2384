import calls { CallErrorKind, ExportCall, Seen }
import time { Date }
import server/access_test { Customer }
import server/scenarios { TestClient, anonymous, checkpoint }
import server/two_worlds
import ./account { joined, mailed_code, signed_in }
import ./bookings
import ./machines { Details }
import ./main { play }
import ./people { invited }
import ./ratings
import ./requests
import ./reset
import ./shifts
import ./test_shop {
  Shop, bookings_of, canceling, canceling_shift, hours, id_of, march, open_shop, post_shift, rate,
  reasons_given, requests_of, signing_off,
}
import ./timetable
import ./moves

// This fails if a user can see or change what's another's, or use what's only for supervisors. It
// finds each export by itself, and what's meant to be shared is listed here.
test "each route keeps users apart" with scenarios {
  set_time_limit(5m)
  access_test.run(play_with_shifts, set_up_users, [
    :shared("/_calls/account/join"),
    :shared("/_calls/reset/*"),
    // Students share the machines and each day's sheet. The tests below cover what it may show.
    :shared_input("/_calls/bookings/reserve", "machine_id"),
    :shared_input("/_calls/bookings/reserve", "day"),
    :shared_input("/_calls/requests/join", "wanted"),
    :shared_input("/_calls/requests/join", "day"),
    :shared_table("sheets"),
    :shared_reply("/_calls/timetable/of_day"),
    :shared_reply("/_calls/timetable/of_held_day"),
  ])
}

// The test above lets a `:shared` route send anything. This one plays a scene twice, changing only
// a secret, and fails if any route then sends an outsider something different.
test "only a supervisor can tell what a student's email address is" with scenarios {
  set_time_limit(5m)
  two_worlds.run(play, worlds => {
    shop = open_shop()
    (admin, bo) = (shop.supervisor, shop.student("bo", :beginner))
    _ = worlds.secretly_either(
      owner: admin,
      outsiders: [bo, anonymous()],
      () => admin.post_call(Server.people.invite("Ann", "ann@example.com", :student)),
      () => admin.post_call(Server.people.invite("Ann", "amy@example.com", :student)),
    )
    ann = admin.send(Server.people.list()).first_where(it => it.name == "Ann") else never
    pry(shop, bo, ann.id)
  })
}

test "a student can't tell another's rating, or what the supervisor wrote" with scenarios {
  set_time_limit(5m)
  two_worlds.run(play, worlds => {
    shop = open_shop()
    (admin, ann, bo) = (shop.supervisor, joined("ann"), shop.student("bo", :beginner))
    ann_id = id_of(ann)
    low = signing_off(admin, ann_id, :lathe, :beginner, "Nervous")
    high = signing_off(admin, ann_id, :lathe, :practiced, "Steady")
    _ = worlds.secretly_either(
      owner: admin,
      outsiders: [bo, anonymous()],
      () => admin.post_call(low),
      () => admin.post_call(high),
    )
    pry(shop, bo, ann_id)
  })
}

test "a student can't tell who has a machine" with scenarios {
  set_time_limit(5m)
  two_worlds.run(play, worlds => {
    shop = open_shop()
    (ann, amy, bo) = (
      shop.student("ann", :beginner),
      shop.student("amy", :beginner),
      shop.student("bo", :beginner),
    )
    (ann_id, reserving) = (id_of(ann), shop.reserve("Lathe 1", hours(9, 10)))
    _ = worlds.secretly_either(
      owner: shop.supervisor,
      outsiders: [bo, anonymous()],
      () => ann.post_call(reserving),
      () => amy.post_call(reserving),
    )
    expect bo.send(reserving) fails e and e.message == "Lathe 1 is taken for 9:00–10:00 am."
    pry(shop, bo, ann_id)
  })
}

test "a student can't tell who else is waiting" with scenarios {
  set_time_limit(5m)
  two_worlds.run(play, worlds => {
    shop = open_shop()
    (ann, amy, bo) = (
      shop.student("ann", :beginner),
      shop.student("amy", :beginner),
      shop.student("bo", :beginner),
    )
    shop.set_status("Mill 2", :retired)
    _ = shop.student("ed", :beginner).send(shop.reserve("Mill 1", hours(11, 12)))
    (ann_id, waiting) = (id_of(ann), shop.wait_for("any mill", hours(11, 12)))
    _ = worlds.secretly_either(
      owner: shop.supervisor,
      outsiders: [bo, anonymous()],
      () => ann.post_call(waiting),
      () => amy.post_call(waiting),
    )
    _ = bo.send(waiting)
    expect requests_of(bo).map(it => it.older) == [1]
    _ = bo.send(Server.timetable.of_day(march(2)))
    pry(shop, bo, ann_id)
  })
}

test "a student can't tell whose place they got" with scenarios {
  set_time_limit(5m)
  two_worlds.run(play, worlds => {
    shop = open_shop()
    (ann, amy, bo) = (
      shop.student("ann", :beginner),
      shop.student("amy", :beginner),
      shop.student("bo", :beginner),
    )
    (ann_id, reserving) = (id_of(ann), shop.reserve("Lathe 1", hours(10, 11)))
    _ = worlds.secretly_either(
      owner: shop.supervisor,
      outsiders: [bo, anonymous()],
      () => ann.post_call(reserving),
      () => amy.post_call(reserving),
    )
    _ = bo.send(shop.wait_for("Lathe 1", hours(10, 11)))
    _ = shop.supervisor.send(Server.timetable.of_day(march(2)))
    holder = if bookings_of(ann).is_empty() { amy } else { ann }
    holder.send(canceling(holder))
    expect reasons_given(bo).size == 1
    pry(shop, bo, ann_id)
  })
}

// Has Bo and a visitor make the calls whose arguments two_worlds can't find by itself.
fn pry(shop: Shop, bo: TestClient, student_id: Text) {
  closing = Server.shifts.closing(march(2), shop.next_shift().id)
  retiring = Server.machines.status_change(shop.machine_ids["Lathe 1"], :retired)
  unrating = Server.ratings.preview(student_id, :lathe, :unrated)
  for (outsider, refusal) in [
    (bo, CallErrorKind.forbidden),
    (anonymous(), CallErrorKind.signed_out),
  ] {
    expect outsider.send(closing) fails e and e.kind == refusal
    expect outsider.send(retiring) fails e and e.kind == refusal
    expect outsider.send(unrating) fails e and e.kind == refusal
  }

  _ = bo.send(Server.timetable.of_held_day(march(2)))
  reserving = shop.reserve("Lathe 2", hours(9, 10))
  expect anonymous().send(reserving) fails e and e.kind is :signed_out
  moving = Server.moves.offer(march(2), bo.send(reserving))
  expect bo.send(moving) fails e and e.kind is :forbidden
  expect anonymous().send(moving) fails e and e.kind is :signed_out

  for (name, outsider) in [("cy", bo), ("di", anonymous())] {
    since = checkpoint()
    shop.supervisor.send(Server.people.invite(name, "{name}@example.com", :student))
    outsider.send(Server.reset.set_password(mailed_code(name, since), "a-password"))
  }
}

// List what a lower role may use after `except`, so that a route that's added later is refused too.
const only_for_admins = """
  /_calls/people/* except /_calls/people/list /_calls/people/invite /_calls/people/withdraw
  /_calls/people/set_disabled
  """

// Posts a shift for each user to book in, and one to wait in.
fn play_with_shifts(scene: fn()) {
  play(() => {
    admin = signed_in("admin")
    for day in [2, 3] {
      post_shift(admin, march(day), hours(9, 13), 6)
      post_shift(admin, march(day), hours(14, 18), 1)
    }

    scene()
  })
}

// This is called for each of two users, on one server. If the test can't make an export work, it
// prints a line to add here, and a release waits for that.
fn set_up_users(name: Str) -> Customer {
  (user, signed_out, admin) = (joined(name), joined("old-{name}"), signed_in("admin"))
  expect signed_out.post("/_calls/sign_out", "").status() == 204
  ((clerk, _), (leaver, leaver_id)) =
    (invited("clerk-{name}", :supervisor), invited("left-{name}", :supervisor))
  use_the_shop(admin, user, name)
  post_and_cancel_shift(admin, march(10 + (access_test.names.find(name) else 0)))

  // This only works once, so it comes last, where the test can have the others try it first.
  post_shift(admin, march(20 + (access_test.names.find(name) else 0)), hours(9, 13), 6)
  Customer {
    people: [user],
    staff: [copy admin, copy clerk],  // They may see every user's data.
    staff_only: [
      "/_calls/people/*", "/_calls/machines/*", "/_calls/shifts/*", "/_calls/ratings/*",
      "/_calls/moves/*", "/_calls/students/list", "/_calls/students/progress",
    ],
    refused: [(signed_out, "/_calls/account/me"), (clerk, only_for_admins)],
    leavers: [(leaver, admin.new_call(Server.people.set_disabled(leaver_id, true)))],
  }
}

// Gives a student a rating, a booking, a request, and enough notices for each way of dismissing
// them. Each has a machine and a shift of their own.
fn use_the_shop(admin: TestClient, student: TestClient, name: Str) {
  number = (access_test.names.find(name) else 0) + 1
  machine_id =
    admin.send(Server.machines.add(:lathe, Details { name: "Lathe {number}", model: "" }))
  day = march(1 + number)
  rate(admin, student, :lathe, :improving, "{name} holds a good tolerance")
  for _ in 0..3 {
    lost = student.send(Server.bookings.reserve(day, machine_id, hours(9, 10)))
    admin.send(Server.bookings.cancel(day, lost, "{name} was late"))
  }

  _ = student.send(Server.bookings.reserve(day, machine_id, hours(10, 11)))
  student.send(
    Server.bookings.cancel(
      day,
      student.send(Server.bookings.reserve(day, machine_id, hours(11, 12))),
    )
  )

  // The day's second shift has too few points for them.
  waiting = Server.requests.join(day, :machine(machine_id), hours(14, 15))
  student.send(Server.requests.withdraw(day, student.send(waiting).id))
  _ = student.send(waiting)
}

fn post_and_cancel_shift(admin: TestClient, day: Date) {
  post_shift(admin, day, hours(9, 13), 6)
  admin.send(canceling_shift(admin, day))
}
