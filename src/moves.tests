import calls { ExportCall }
import tasks
import test_tabs { BrowserTab, css, role }
import server/scenarios { TestClient, anonymous, checkpoint, wait }
import ./machines { Details }
import ./main { play }
import ./people
import ./test_shop {
  Class, Shop, between, bookings_of, canceling, full_shop, hours, id_of, mails_to, march,
  moved_subject, next_booking, rate, reasons_given, restart, subjects_to,
}
import ./timetable

with scenarios

// The machines that their next booking could move to.
fn offered(shop: Shop, student: TestClient) -> List<Text> {
  next = next_booking(student)
  found = shop.supervisor.send(Server.moves.offer(next.day, next.id)) else never
  found.destinations.map(it => copy it.name)
}

// Every booking on Tuesday's sheet, including those that are over.
fn on_sheet(shop: Shop) -> List<Text> {
  rows = copy shop.supervisor.send(Server.timetable.of_day(march(2))).boards[0].rows
  rows.flat_map(row => copy row.cells).filter_map(cell => {
    :booked(it) = cell.use else return none
    "{it.machine}, {it.period.text()}: {it.student} at {it.points}"
  })
}

fn add_lathe(edit shop: Shop, name: Str) {
  shop.machine_ids[name] =
    shop.supervisor.send(Server.machines.add(:lathe, Details { name, model: "" }))
}

test "a booking moves in a full shift, its student is told, and it's an ordinary booking there" {
  play(() => {
    (shop, Class { ann, bo, .. }) = full_shop()
    expect offered(shop, ann) == ["Lathe 2"]
    since = checkpoint()
    _ = shop.supervisor.send(shop.moving(ann, "Lathe 2", "The chuck is worn"))
    expect on_sheet(shop)
      == ["Lathe 2, 9:00–11:00 am: ann at 3", "Mill 1, 9:00 am–12:00 pm: bo at 3"]
    expect shop.loads() == [6, 6, 6, 6, 3, 3, 0, 0]

    wait(2m)
    why = "Admin moved your booking from Lathe 1: The chuck is worn"
    expect mails_to("ann", since)
      == [["You have a new machine: Lathe 2 on Tue, Mar 2, 9:00-11:00 am.", why]]
    expect subjects_to("ann", since) == [moved_subject]
    expect mails_to("bo", since).is_empty() and reasons_given(bo).is_empty()

    restart()
    shop.set_status("Lathe 1", :retired)
    expect bookings_of(ann) == ["Lathe 2, 9:00–11:00 am, at 3"] and reasons_given(ann) == [why]
    rate(shop.supervisor, ann, :lathe, :improving)
    expect shop.loads() == [5, 5, 5, 5, 3, 3, 0, 0]
  })
}

test "a move to a machine that isn't offered is refused, with the reason" {
  play(() => {
    (shop, Class { ann, bo, ed, .. }) = full_shop()
    shop.change_shift(hours(9, 13), 7)
    _ = ed.send(shop.reserve("Lathe 2", between(10.5, 11.5)))
    shop.set_status("Mill 2", :down(march(3)))
    expect offered(shop, ann).is_empty() and offered(shop, bo).is_empty()
    for (call, why) in [
      (shop.moving(ann, "Lathe 2"), "Lathe 2 is taken for 10:30–11:30 am."),
      (shop.moving(ann, "Lathe 1"), "That booking is already on Lathe 1."),
      (shop.moving(ann, "Mill 2"), "Mill 2 isn't a lathe."),
      (shop.moving(bo, "Mill 2"), "Mill 2 is out of service."),
      (Server.moves.move(march(2), next_booking(bo).id, "none"), "The shop has no such machine."),
    ] {
      expect shop.supervisor.send(call) fails e and e.message == why
    }

    expect shop.loads() == [6, 6, 6, 7, 4, 3, 0, 0]
    expect [ann, bo, ed].all(it => reasons_given(it).is_empty())
  })
}

test "the offer is in the sheet's order, and has a machine that's back by that day" {
  play(() => {
    (opened, Class { ann, .. }) = full_shop()
    var shop = opened
    for name in ["Big lathe", "Old lathe", "A lathe"] { add_lathe(edit shop, name) }
    shop.set_status("Big lathe", :down(march(2)))
    shop.set_status("Old lathe", :retired)
    expect offered(shop, ann) == ["Lathe 2", "Big lathe", "A lathe"]
    _ = shop.supervisor.send(shop.moving(ann, "Big lathe"))
    expect offered(shop, ann) == ["Lathe 1", "Lathe 2", "A lathe"]
  })
}

test "a booking moves whole in its first half hour, and not at all once it's over" {
  play(() => {
    (shop, Class { ann, bo, .. }) = full_shop()
    (anns, too_late) = (next_booking(ann).id, shop.moving(ann, "Lathe 2"))
    wait(24h + 10m)
    _ = shop.supervisor.send(shop.moving(bo, "Mill 2"))
    expect on_sheet(shop)
      == ["Lathe 1, 9:00–11:00 am: ann at 3", "Mill 2, 9:00 am–12:00 pm: bo at 3"]
    expect shop.loads() == [6, 6, 6, 6, 3, 3, 0, 0]

    wait(2h)
    expect shop.supervisor.send(Server.moves.offer(march(2), anns)) is none
    expect shop.supervisor.send(too_late) fails e and e.message == "That booking is already over."
  })
}

test "the half hours that are over stay, and the rest keeps its points even after a promotion" {
  play(() => {
    (shop, Class { bo, ed, .. }) = full_shop()
    shop.change_shift(hours(9, 13), 7)
    _ = ed.send(shop.reserve("Mill 2", hours(9, 10)))
    expect offered(shop, bo).is_empty()
    wait(25h + 10m)
    rate(shop.supervisor, bo, :mill, :practiced)
    expect offered(shop, bo) == ["Mill 2"]
    since = checkpoint()
    _ = shop.supervisor.send(shop.moving(bo, "Mill 2"))
    shop.set_status("Mill 1", :retired)
    expect on_sheet(shop)[1..] == [
      "Mill 1, 9:00–10:00 am: bo at 3",
      "Mill 2, 9:00–10:00 am: ed at 1",
      "Mill 2, 10:00 am–12:00 pm: bo at 3",
    ]
    expect shop.loads() == [7, 7, 6, 6, 3, 3, 0, 0]

    wait(2m)
    expect mails_to("bo", since) == [
      [
        "You have a new machine: Mill 2 on Tue, Mar 2, 10:00 am-12:00 pm.",
        "Admin moved your booking from Mill 1.",
      ],
    ]
  })
}

test "only a supervisor moves a booking, and one who moves their own is told too" {
  play(() => {
    (shop, Class { ann, bo, .. }) = full_shop()
    for call in [shop.moving(ann, "Lathe 2"), shop.moving(bo, "Mill 2")] {
      expect ann.send(call) fails e and e.kind is :forbidden
      expect anonymous().send(call) fails e and e.kind is :signed_out
    }

    shop.supervisor.send(Server.people.set_role(id_of(ann), :supervisor))
    _ = ann.send(shop.moving(ann, "Lathe 2"))
    expect reasons_given(ann) == ["ann moved your booking from Lathe 1."]
  })
}

test "a move and a reservation race for a machine, and exactly one succeeds" {
  play(() => {
    (shop, Class { ann, ed, .. }) = full_shop()
    shop.change_shift(hours(9, 13), 7)
    (move_ann, reserving) = (shop.moving(ann, "Lathe 2"), shop.reserve("Lathe 2", hours(9, 10)))
    first = each(0, 1)
    simulate(only: [], () => {
      replies = tasks.map_index(2, i => {
        if i == first { shop.supervisor.post_call(move_ann) } else { ed.post_call(reserving) }
      })

      expect replies.count(reply => reply.status() == 200) == 1
    })

    is_moved = bookings_of(ed).is_empty()
    expect bookings_of(ann) == ["Lathe {if is_moved { 2 } else { 1 }}, 9:00–11:00 am, at 3"]
    expect reasons_given(ann).size == if is_moved { 1 } else { 0 }
  })
}

test "a move is saved once, with its notice, even if the server crashes" {
  play(() => {
    (shop, Class { ann, .. }) = full_shop()
    move_ann = shop.moving(ann, "Lathe 2")
    same_call = shop.supervisor.with_header("idempotency-key", "first")
    _ = simulate(() => same_call.post_call(move_ann))
    _ = same_call.send(move_ann)
    restart()
    expect bookings_of(ann) == ["Lathe 2, 9:00–11:00 am, at 3"] and reasons_given(ann).size == 1
  })
}

// ## Through the page

fn open_move_dialog(shop: Shop, who: Str, machine: Str, period: Str) -> BrowserTab {
  tab = shop.supervisor.open_tab("/")
  tab.click("{who} on {machine}, {period}")
  tab.click("Move {machine} on Tue, Mar 2, {period}")
  tab
}

test "a supervisor moves a booking from the sheet, and its student reads why" with test_tabs {
  play(() => {
    (shop, Class { ann, .. }) = full_shop()
    office = open_move_dialog(shop, "ann", "Lathe 1", "9:00–11:00 am")
    expect office.texts(css(".choices strong")) == ["Lathe 2"]
    expect office.texts(css("form .muted")) == ["ann will be told."]
    office.type("Reason (optional)", "The chuck is worn")
    office.click("Move the booking")
    expect office.is_visible("ann now has Lathe 2.") and office.count(css("dialog[open]")) == 0
    expect office.is_visible("ann on Lathe 2, 9:00–11:00 am")
    expect office.count(css(".machine .booked")) == 2

    tab = ann.open_tab("/")
    expect tab.texts(css(".moved p")) == [
      "You have a new machine: Lathe 2 on Tue, Mar 2, 9:00–11:00 am. Admin moved your booking from Lathe 1: The chuck is worn",
    ]
    expect tab.count(css(".lost-booking")) == 0
    tab.click("You on Lathe 2, 9:00–11:00 am")
    expect tab.texts(css("dialog footer button")) == ["Cancel booking", "Close"]
  })
}

test "the dialog says when there's no machine to move to" with test_tabs {
  play(() => {
    (shop, Class { ed, .. }) = full_shop()
    shop.change_shift(hours(9, 13), 7)
    _ = ed.send(shop.reserve("Lathe 2", between(10.5, 11.5)))
    shop.set_status("Mill 2", :down(march(3)))
    (who, machine, kind, period) = each(
      ("ann", "Lathe 1", "lathe", "9:00–11:00 am"),
      ("bo", "Mill 1", "mill", "9:00 am–12:00 pm"),
    )
    office = open_move_dialog(shop, who, machine, period)
    expect office.texts(css("dialog .alert"))
      == ["There's no machine to move to. No other {kind} is in service and free for {period}."]
    expect not office.is_visible("Move the booking")
  })
}

test "the old machine goes to a student who's waiting for it" with test_tabs {
  play(() => {
    (shop, Class { ann, di, ed, .. }) = full_shop()
    shop.change_shift(hours(9, 13), 7)
    _ = di.send(shop.wait_for("Lathe 2", hours(9, 10)))
    _ = ed.send(shop.wait_for("Lathe 1", hours(9, 10)))
    expect di.open_tab("/").texts(css(".lack")) == ["Waiting for supervision"]
    expect ed.open_tab("/").texts(css(".lack")) == ["Waiting for a machine"]
    _ = shop.supervisor.send(shop.moving(ann, "Lathe 2"))
    expect bookings_of(ed) == ["Lathe 1, 9:00–10:00 am, at 1"]
    expect shop.loads() == [7, 7, 6, 6, 3, 3, 0, 0]
    expect di.open_tab("/").texts(css(".lack")) == ["Waiting for a machine and supervision"]
  })
}

test "a booking that's over offers no move, and one that's partly over says what stays"
    with test_tabs {
  play(() => {
    (shop, _) = full_shop()
    wait(26h + 10m)
    office = open_move_dialog(shop, "bo", "Mill 1", "9:00 am–12:00 pm")
    expect office.texts(css("form .muted"))
      == ["The time before 11:00 am is over, and stays on Mill 1. bo will be told."]
    office.click("Move the booking")
    expect office.is_visible("bo on Mill 1, 9:00–11:00 am")
    expect office.is_visible("bo on Mill 2, 11:00 am–12:00 pm")
    expect office.count(css("dialog[open]")) == 0

    office.click("ann on Lathe 1, 9:00–11:00 am")
    expect office.texts(css("dialog footer button")) == ["Close"]
  })
}

test "if the chosen machine is taken meanwhile, the supervisor is told, and chooses again"
    with test_tabs {
  play(() => {
    (opened, Class { ann, ed, .. }) = full_shop()
    var shop = opened
    add_lathe(edit shop, "Lathe 3")
    shop.change_shift(hours(9, 13), 7)
    office = open_move_dialog(shop, "ann", "Lathe 1", "9:00–11:00 am")
    office.set_network(:late_request(1500ms))
    office.click("Move the booking")
    _ = ed.send(shop.reserve("Lathe 2", hours(9, 10)))
    wait(10s)
    office.set_network(:ok)
    expect office.is_visible("Lathe 2 is taken for 9:00–10:00 am.")
    expect office.texts(css(".choices strong")) == ["Lathe 3"]
    expect office.is_disabled("Move the booking")
    office.click(role(:radio, "Lathe 3"))
    office.click("Move the booking")
    expect bookings_of(ann) == ["Lathe 3, 9:00–11:00 am, at 3"]
  })
}

test "a move from a page that's out of date is refused, and it says why" with test_tabs {
  play(() => {
    (shop, Class { ann, .. }) = full_shop()
    office = open_move_dialog(shop, "ann", "Lathe 1", "9:00–11:00 am")
    office.set_network(:late_request(1500ms))
    office.click("Move the booking")
    ann.send(canceling(ann))
    wait(5s)
    expect office.screen().contains("That booking is no longer on the sheet.")
    expect shop.loads() == [3, 3, 3, 3, 3, 3, 0, 0] and reasons_given(ann).is_empty()
  })
}
