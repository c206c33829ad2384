import calls { ExportCall }
import tasks
import server/scenarios { TestClient, anonymous, checkpoint, kill, start, wait }
import ./bookings { ShownBooking }
import ./machines { Details }
import ./main { play }
import ./people
import ./students
import ./test_shop {
  Class, Shop, between, bookings_of, canceling, full_shop, hours, id_of, mails_to, march, rate,
  reasons_given,
}
import ./timetable

with scenarios

fn next_booking(student: TestClient) -> ShownBooking {
  copy student.send(Server.students.my_progress()).upcoming[0]
}

// The call that moves their next booking.
fn moving(shop: Shop, student: TestClient, machine: Str, reason: Caption = "") -> ExportCall<Text> {
  next = next_booking(student)
  Server.moves.move(next.day, next.id, shop.machine_ids[machine], reason)
}

// The machines that their next booking could move to.
fn offered(shop: Shop, student: TestClient) -> List<Text> {
  next = next_booking(student)
  found = shop.supervisor.send(Server.moves.offer(next.day, next.id)) else never
  found.destinations.map(it => copy it.name)
}

// Every booking on Tuesday's sheet, including those that are over.
fn on_sheet(shop: Shop) -> List<Text> {
  rows = copy shop.supervisor.send(Server.timetable.of_day(march(2))).boards[0].rows
  rows.flat_map(row => copy row.cells).filter_map(cell => {
    :booked(it) = cell.use else return none
    "{it.machine}, {it.period.text()}: {it.student} at {it.points}"
  })
}

fn add_lathe(edit shop: Shop, name: Str) {
  shop.machine_ids[name] =
    shop.supervisor.send(Server.machines.add(:lathe, Details { name, model: "" }))
}

test "a booking moves in a full shift, its student is told, and it's an ordinary booking there" {
  play(() => {
    (shop, Class { ann, bo, .. }) = full_shop()
    expect offered(shop, ann) == ["Lathe 2"]
    since = checkpoint()
    _ = shop.supervisor.send(moving(shop, ann, "Lathe 2", "The chuck is worn"))
    expect on_sheet(shop)
      == ["Lathe 2, 9:00–11:00 am: ann at 3", "Mill 1, 9:00 am–12:00 pm: bo at 3"]
    expect shop.loads() == [6, 6, 6, 6, 3, 3, 0, 0]

    wait(2m)
    why = "Admin moved your booking from Lathe 1: The chuck is worn"
    expect mails_to("ann", since)
      == [["You have a new machine: Lathe 2 on Tue, Mar 2, 9:00-11:00 am.", why]]
    expect mails_to("bo", since).is_empty() and reasons_given(bo).is_empty()

    kill()
    start([])
    shop.set_status("Lathe 1", :retired)
    expect bookings_of(ann) == ["Lathe 2, 9:00–11:00 am, at 3"] and reasons_given(ann) == [why]
    rate(shop.supervisor, ann, :lathe, :improving)
    expect shop.loads() == [5, 5, 5, 5, 3, 3, 0, 0]
  })
}

test "a move to a machine that isn't offered is refused, with the reason" {
  play(() => {
    (shop, Class { ann, bo, ed, .. }) = full_shop()
    shop.change_shift(hours(9, 13), 7)
    _ = ed.send(shop.reserve("Lathe 2", between(10.5, 11.5)))
    shop.set_status("Mill 2", :down(march(3)))
    expect offered(shop, ann).is_empty() and offered(shop, bo).is_empty()
    for (call, why) in [
      (moving(shop, ann, "Lathe 2"), "Lathe 2 is taken for 10:30–11:30 am."),
      (moving(shop, ann, "Lathe 1"), "That booking is already on Lathe 1."),
      (moving(shop, ann, "Mill 2"), "Mill 2 isn't a lathe."),
      (moving(shop, bo, "Mill 2"), "Mill 2 is out of service."),
      (Server.moves.move(march(2), next_booking(bo).id, "none"), "The shop has no such machine."),
    ] {
      expect shop.supervisor.send(call) fails e and e.message == why
    }

    expect shop.loads() == [6, 6, 6, 7, 4, 3, 0, 0]
    expect [ann, bo, ed].all(it => reasons_given(it).is_empty())
  })
}

test "the offer is in the sheet's order, and has a machine that's back by that day" {
  play(() => {
    (opened, Class { ann, .. }) = full_shop()
    var shop = opened
    for name in ["Big lathe", "Old lathe", "A lathe"] { add_lathe(edit shop, name) }
    shop.set_status("Big lathe", :down(march(2)))
    shop.set_status("Old lathe", :retired)
    expect offered(shop, ann) == ["Lathe 2", "Big lathe", "A lathe"]
    _ = shop.supervisor.send(moving(shop, ann, "Big lathe"))
    expect offered(shop, ann) == ["Lathe 1", "Lathe 2", "A lathe"]
  })
}

test "a booking moves whole in its first half hour, and not at all once it's over" {
  play(() => {
    (shop, Class { ann, bo, .. }) = full_shop()
    (anns, too_late) = (next_booking(ann).id, moving(shop, ann, "Lathe 2"))
    wait(24h + 10m)
    _ = shop.supervisor.send(moving(shop, bo, "Mill 2"))
    expect on_sheet(shop)
      == ["Lathe 1, 9:00–11:00 am: ann at 3", "Mill 2, 9:00 am–12:00 pm: bo at 3"]
    expect shop.loads() == [6, 6, 6, 6, 3, 3, 0, 0]

    wait(2h)
    expect shop.supervisor.send(Server.moves.offer(march(2), anns)) is none
    expect shop.supervisor.send(too_late) fails e and e.message == "That booking is already over."
  })
}

test "the half hours that are over stay, and the rest keeps its points even after a promotion" {
  play(() => {
    (shop, Class { bo, ed, .. }) = full_shop()
    shop.change_shift(hours(9, 13), 7)
    _ = ed.send(shop.reserve("Mill 2", hours(9, 10)))
    expect offered(shop, bo).is_empty()
    wait(25h + 10m)
    rate(shop.supervisor, bo, :mill, :practiced)
    expect offered(shop, bo) == ["Mill 2"]
    since = checkpoint()
    _ = shop.supervisor.send(moving(shop, bo, "Mill 2"))
    shop.set_status("Mill 1", :retired)
    expect on_sheet(shop)[1..] == [
      "Mill 1, 9:00–10:00 am: bo at 3",
      "Mill 2, 9:00–10:00 am: ed at 1",
      "Mill 2, 10:00 am–12:00 pm: bo at 3",
    ]
    expect shop.loads() == [7, 7, 6, 6, 3, 3, 0, 0]

    wait(2m)
    expect mails_to("bo", since) == [
      [
        "You have a new machine: Mill 2 on Tue, Mar 2, 10:00 am-12:00 pm.",
        "Admin moved your booking from Mill 1.",
      ],
    ]
  })
}

test "only a supervisor moves a booking, and one who moves their own is told too" {
  play(() => {
    (shop, Class { ann, bo, .. }) = full_shop()
    for call in [moving(shop, ann, "Lathe 2"), moving(shop, bo, "Mill 2")] {
      expect ann.send(call) fails e and e.kind is :forbidden
      expect anonymous().send(call) fails e and e.kind is :signed_out
    }

    shop.supervisor.send(Server.people.set_role(id_of(ann), :supervisor))
    _ = ann.send(moving(shop, ann, "Lathe 2"))
    expect reasons_given(ann) == ["ann moved your booking from Lathe 1."]
  })
}

test "a move and a reservation race for a machine, and exactly one succeeds" {
  play(() => {
    (shop, Class { ann, ed, .. }) = full_shop()
    shop.change_shift(hours(9, 13), 7)
    (move_ann, reserving) = (moving(shop, ann, "Lathe 2"), shop.reserve("Lathe 2", hours(9, 10)))
    first = each(0, 1)
    simulate(only: [], () => {
      replies = tasks.map_index(2, i => {
        if i == first { shop.supervisor.post_call(move_ann) } else { ed.post_call(reserving) }
      })

      expect replies.count(reply => reply.status() == 200) == 1
    })

    is_moved = bookings_of(ed).is_empty()
    expect bookings_of(ann) == ["Lathe {if is_moved { 2 } else { 1 }}, 9:00–11:00 am, at 3"]
    expect reasons_given(ann).size == if is_moved { 1 } else { 0 }
  })
}

test "a move is saved once, with its notice, even if the server crashes" {
  play(() => {
    (shop, Class { ann, .. }) = full_shop()
    move_ann = moving(shop, ann, "Lathe 2")
    same_call = shop.supervisor.with_header("idempotency-key", "first")
    _ = simulate(() => same_call.post_call(move_ann))
    _ = same_call.send(move_ann)
    kill()
    start([])
    expect bookings_of(ann) == ["Lathe 2, 9:00–11:00 am, at 3"] and reasons_given(ann).size == 1
  })
}
