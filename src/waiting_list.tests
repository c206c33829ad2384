import calls { Seen }
import tasks
import test_tabs { css }
import server/scenarios { checkpoint, wait }
import ./machines { Details }
import ./main { play }
import ./people
import ./requests
import ./shifts
import ./test_shop {
  Class, between, bookings_of, canceling, canceling_shift, full_shop, hours, id_of, mails_to, march,
  open_shop, please_cancel, rate, reasons_given, requests_of, restart, signing_off,
}

with scenarios

test "a cancellation books the oldest request, which has outlasted a restart" with test_tabs {
  play(() => {
    (shop, Class { ann, cy, di, .. }) = full_shop()
    _ = cy.send(shop.wait_for("any lathe", hours(10, 12)))
    _ = di.send(shop.wait_for("Mill 2", hours(10, 11)))
    restart()
    since = checkpoint()
    ann.send(canceling(ann))
    expect bookings_of(cy) == ["Lathe 1, 10:00 am–12:00 pm, at 3"] and requests_of(cy).is_empty()
    expect shop.loads() == [3, 3, 6, 6, 6, 6, 0, 0]
    expect requests_of(di).map(it => it.older) == [0]

    wait(2m)
    expect mails_to("cy", since)
      == [["You have a place: Lathe 1 on Tue, Mar 2, 10:00 am-12:00 pm.", please_cancel]]
    expect mails_to("ann", since).is_empty() and mails_to("di", since).is_empty()
    expect cy.open_tab("/ratings").texts(css(".alert.success p"))
      == ["You have a place: Lathe 1 on Tue, Mar 2, 10:00 am–12:00 pm. {please_cancel}"]
  })
}

test "a promotion, more points and a new machine each book whoever then fits" {
  play(() => {
    (shop, Class { ann, cy, di, ed, .. }) = full_shop()
    _ = cy.send(shop.wait_for("any lathe", hours(9, 11)))
    _ = di.send(shop.wait_for("Mill 2", hours(9, 11)))
    _ = ed.send(shop.wait_for("any lathe", hours(9, 11)))
    rate(shop.supervisor, ann, :lathe, :improving)
    expect [cy, di, ed].flat_map(it => bookings_of(it)) == ["Lathe 2, 9:00–11:00 am, at 1"]
    expect shop.loads() == [6, 6, 6, 6, 3, 3, 0, 0]

    shop.change_shift(hours(9, 13), 11)
    expect bookings_of(di) == ["Mill 2, 9:00–11:00 am, at 2"]
    expect shop.loads() == [8, 8, 8, 8, 3, 3, 0, 0]
    expect requests_of(cy).map(it => (it.lacks_machine, it.lacks_attention)) == [(true, false)]

    _ = shop.supervisor.send(Server.machines.add(:lathe, Details { name: "Lathe 3", model: "" }))
    expect bookings_of(cy) == ["Lathe 3, 9:00–11:00 am, at 3"]
    expect shop.loads() == [11, 11, 11, 11, 3, 3, 0, 0]
  })
}

test "a request gets just the machine that it named, at its student's rating then" {
  play(() => {
    (shop, Class { bo, cy, ed, .. }) = full_shop()
    shop.change_shift(hours(9, 13), 7)
    _ = cy.send(shop.wait_for("Lathe 2", hours(9, 10)))
    _ = ed.send(shop.wait_for("Mill 1", hours(11, 12)))
    rate(shop.supervisor, cy, :mill, :practiced)
    expect bookings_of(cy).is_empty() and bookings_of(ed).is_empty()
    rate(shop.supervisor, cy, :lathe, :practiced)
    expect bookings_of(cy) == ["Lathe 2, 9:00–10:00 am, at 1"]
    expect shop.loads() == [7, 7, 6, 6, 3, 3, 0, 0]

    rate(shop.supervisor, ed, :mill, :beginner)
    shop.supervisor.send(Server.people.set_disabled(id_of(bo), true))
    expect bookings_of(ed) == ["Mill 1, 11:00 am–12:00 pm, at 3"]
    expect shop.loads() == [4, 4, 3, 3, 3, 3, 0, 0]
  })
}

test "any machine means the first that's in service, and one that's put back counts" {
  play(() => {
    shop = open_shop()
    (ann, bo) = (shop.student("ann", :beginner), shop.student("bo", :beginner))
    for name in ["Mill 1", "Mill 2"] { shop.set_status(name, :down(none)) }
    for student in [ann, bo] { _ = student.send(shop.wait_for("any mill", hours(9, 10))) }
    shop.set_status("Mill 2", :in_service)
    expect bookings_of(ann) == ["Mill 2, 9:00–10:00 am, at 3"] and bookings_of(bo).is_empty()
  })
}

test "a request lapses when its period begins, and nobody is told" {
  play(() => {
    (shop, Class { ann, cy, di, ed, .. }) = full_shop()
    id = cy.send(shop.wait_for("any lathe", hours(10, 11))).id
    _ = di.send(shop.wait_for("Mill 2", between(10.5, 12.0)))
    wait(25h + 10m)
    expect requests_of(cy).is_empty() and requests_of(di).map(it => it.older) == [0]
    expect cy.send(Server.requests.withdraw(march(2), id)) fails e and e.kind is :not_found

    ann.send(canceling(ann))
    expect bookings_of(di) == ["Mill 2, 10:30 am–12:00 pm, at 2"] and bookings_of(cy).is_empty()
    expect shop.loads() == [6, 6, 3, 5, 5, 5, 0, 0] and reasons_given(cy).is_empty()
    expect ed.send(shop.wait_for("Mill 1", hours(10, 11))) fails e
      and e.message == "That time has already begun."
  })
}

test "a time zone can make a request lapse, but can't revive one" {
  play(() => {
    shop = open_shop(points: 2)
    ann = shop.student("ann", :beginner)
    _ = ann.send(shop.wait_for("any mill", hours(9, 10)))
    wait(23h)
    if each(true, false) {
      wait(1h)
    } else {
      shop.supervisor.send(Server.shifts.set_time_zone("Europe/Paris"))
    }

    shop.supervisor.send(Server.shifts.set_time_zone("America/Chicago"))
    expect requests_of(ann).is_empty()
    shop.change_shift(hours(9, 13), 6)
    expect bookings_of(ann).is_empty() and reasons_given(ann).is_empty()
  })
}

test "nobody can reserve between a cancellation and the booking that it makes room for" {
  play(() => {
    (shop, Class { ann, cy, di, .. }) = full_shop()
    _ = cy.send(shop.wait_for("any lathe", hours(9, 11)))
    (leaving, cutting_in) = (canceling(ann), shop.reserve("Mill 2", hours(9, 10)))
    first = each(0, 1)
    simulate(only: [], () => {
      replies = tasks.map_index(2, i => {
        if i == first { ann.post_call(leaving) } else { di.post_call(cutting_in) }
      })

      expect replies[first].status() == 200 and replies[1 - first].status() != 200
    })

    expect bookings_of(cy) == ["Lathe 1, 9:00–11:00 am, at 3"] and bookings_of(di).is_empty()
  })
}

test "a cancellation and its booking are saved together, even if the server crashes" {
  play(() => {
    (shop, Class { ann, cy, .. }) = full_shop()
    _ = cy.send(shop.wait_for("any lathe", hours(9, 11)))
    leaving = canceling(ann)
    _ = simulate(() => ann.post_call(leaving))
    restart()
    expect shop.loads() == [6, 6, 6, 6, 3, 3, 0, 0]
    expect reasons_given(cy).size == bookings_of(cy).size
      and requests_of(cy).size == bookings_of(ann).size
  })
}

// ## Removed and closed

test "a retired machine closes its requests, and one mail has a student's loss and gain" {
  play(() => {
    (shop, Class { cy, ed, .. }) = full_shop()
    _ = ed.send(shop.reserve("Lathe 1", hours(12, 13)))
    _ = cy.send(shop.wait_for("Lathe 1", hours(9, 10)))
    _ = ed.send(shop.wait_for("any mill", hours(9, 10)))
    since = checkpoint()
    shop.set_status("Lathe 1", :retired)
    expect requests_of(cy).is_empty() and bookings_of(cy).is_empty()
    expect bookings_of(ed) == ["Mill 2, 9:00–10:00 am, at 1"]
    expect shop.loads() == [4, 4, 3, 3, 3, 3, 0, 0]

    wait(2m)
    why = "The machine was taken out of service."
    expect mails_to("ann", since) == [["Canceled: Lathe 1 on Tue, Mar 2, 9:00-11:00 am.", why]]
    expect mails_to("cy", since) == [["Request closed: Lathe 1 on Tue, Mar 2, 9:00-10:00 am.", why]]
    expect mails_to("ed", since) == [
      [
        "Canceled: Lathe 1 on Tue, Mar 2, 12:00-1:00 pm.",
        why,
        "You have a place: Mill 2 on Tue, Mar 2, 9:00-10:00 am.",
        please_cancel,
      ],
    ]
  })
}

test "a shortened shift, a removed rating and a canceled shift each give their own reason" {
  play(() => {
    (shop, Class { cy, di, ed, .. }) = full_shop()
    _ = cy.send(shop.wait_for("any lathe", hours(10, 13)))
    _ = di.send(shop.wait_for("Mill 2", hours(9, 10)))
    _ = ed.send(shop.wait_for("Lathe 2", hours(9, 10)))
    since = checkpoint()
    shop.change_shift(hours(9, 12), 6)
    expect [cy, di, ed].map(it => requests_of(it).size) == [0, 1, 1]
    rate(shop.supervisor, di, :mill, :unrated)
    expect [cy, di, ed].map(it => requests_of(it).size) == [0, 0, 1]
    shop.cancel_shift("Snow day")
    expect requests_of(ed).is_empty()

    wait(2m)
    for (name, student, request, why) in [
      (
        "cy",
        cy,
        "Any lathe on Tue, Mar 2, 10:00 am-1:00 pm",
        "The shift was changed, and no longer covers that time.",
      ),
      ("di", di, "Mill 2 on Tue, Mar 2, 9:00-10:00 am", "You're no longer rated on the mill."),
      ("ed", ed, "Lathe 2 on Tue, Mar 2, 9:00-10:00 am", "The shift was canceled: Snow day"),
    ] {
      expect reasons_given(student) == [why]
      expect mails_to(name, since) == [["Request closed: {request}.", why]]
    }
  })
}

test "someone who is disabled or made a supervisor loses their requests, and is told why" {
  play(() => {
    (shop, Class { ann, .. }) = full_shop()
    _ = ann.send(shop.wait_for("Mill 1", hours(11, 12)))
    (id, since) = (id_of(ann), checkpoint())
    is_disabled = each(true, false)
    if is_disabled {
      shop.supervisor.send(Server.people.set_disabled(id, true))
    } else {
      shop.supervisor.send(Server.people.set_role(id, :supervisor))
    }

    wait(2m)
    closed = "Request closed: Mill 1 on Tue, Mar 2, 11:00 am-12:00 pm."
    lines: List<Text> = if is_disabled {
      ["Canceled: Lathe 1 on Tue, Mar 2, 9:00-11:00 am.", closed, "Your account was disabled."]
    } else {
      [closed, "You're now a supervisor."]
    }

    expect mails_to("ann", since) == [lines]
  })
}

test "a supervisor removes a request, with or without a reason" {
  play(() => {
    (shop, Class { cy, .. }) = full_shop()
    id = cy.send(shop.wait_for("any mill", hours(9, 10))).id
    (reason, told) = each(("", "Admin removed it."), ("See me", "Admin removed it: See me"))
    since = checkpoint()
    shop.supervisor.send(Server.requests.withdraw(march(2), id, reason))
    expect requests_of(cy).is_empty() and reasons_given(cy) == [told]
    wait(2m)
    expect mails_to("cy", since)
      == [["Request closed: Any mill on Tue, Mar 2, 9:00-10:00 am.", told]]
  })
}

test "a request that's made after a decision was shown doesn't make it ask again" {
  play(() => {
    (shop, Class { cy, .. }) = full_shop()
    admin = shop.supervisor
    decision = each(
      canceling_shift(admin, march(2)),
      shop.setting_status("Mill 1", :retired),
      signing_off(admin, id_of(cy), :mill, :unrated),
    )
    _ = cy.send(shop.wait_for("Mill 1", hours(9, 10)))
    admin.send(decision)
    expect requests_of(cy).is_empty() and reasons_given(cy).size == 1
  })
}
