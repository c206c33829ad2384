import tasks
import test_tabs { css }
import server/scenarios { anonymous, wait }
import ./account { joined }
import ./main { play }
import ./test_shop { Class, full_shop, hours, id_of, march, open_shop, reasons_given, restart }

with scenarios

test "attention runs out while machines stand idle" {
  play(() => {
    shop = open_shop(points: 4)
    (ann, bo, cy) = (
      shop.student("ann", :beginner),
      shop.student("bo", :improving),
      shop.student("cy", :practiced),
    )
    _ = ann.send(shop.reserve("Lathe 1", hours(10, 12)))
    expect bo.send(shop.reserve("Mill 1", hours(9, 11))) fails e
      and e.message
        == "Mill 1 is free, but at 10:00 am the supervisor has only 1 point left, and you need 2."
    _ = cy.send(shop.reserve("Mill 1", hours(9, 11)))
    _ = bo.send(shop.reserve("Mill 2", hours(12, 13)))
    expect shop.loads() == [1, 1, 4, 4, 3, 3, 2, 2]
  })
}

test "each mistake in reserving is explained" {
  play(() => {
    shop = open_shop(points: 9)
    (ann, bo) = (shop.student("ann", :practiced), shop.student("bo", :practiced))
    _ = ann.send(shop.reserve("Lathe 1", hours(10, 12)))
    mistakes = [
      (bo, shop.reserve("Lathe 1", hours(11, 13)), "Lathe 1 is taken for 10:00 am–12:00 pm."),
      (
        ann,
        shop.reserve("Mill 1", hours(11, 13)),
        "You already have a machine for 10:00 am–12:00 pm.",
      ),
      (
        bo,
        shop.reserve("Mill 1", hours(12, 14)),
        "A booking has to fit within one of the supervisor's shifts.",
      ),
      (bo, shop.reserve("Mill 1", hours(8, 9), day: march(1)), "That time has already passed."),
      (
        joined("cy"),
        shop.reserve("Mill 1", hours(9, 10)),
        "Ask a supervisor to rate you on the mill first.",
      ),
      (shop.supervisor, shop.reserve("Mill 1", hours(9, 10)), "Only students reserve machines."),
      (
        bo,
        Server.bookings.reserve(march(2), "nothing", hours(9, 10)),
        "The shop has no such machine.",
      ),
    ]

    for (person, call, reason) in mistakes {
      expect person.send(call) fails e and e.message == reason
    }

    expect anonymous().send(shop.reserve("Mill 1", hours(9, 10))) fails e and e.kind is :signed_out
    expect shop.loads() == [0, 0, 1, 1, 1, 1, 0, 0]
  })
}

test "four beginners race for four machines and seven points, and exactly two succeed" {
  play(() => {
    shop = open_shop(points: 7)
    students = ["ann", "bo", "cy", "di"].map(name => shop.student(name, :beginner))
    names = ["Lathe 1", "Lathe 2", "Mill 1", "Mill 2"]
    simulate(only: [], () => {
      replies = tasks.map_index(4, i => students[i].post_call(shop.reserve(names[i], hours(9, 11))))
      expect replies.count(reply => reply.status() == 200) == 2
    })

    expect shop.loads() == [6, 6, 6, 6, 0, 0, 0, 0]
  })
}

test "a booking is saved once, even if the server crashes or its disk fails" {
  play(() => {
    shop = open_shop(points: 6)
    same_call = shop.student("ann", :beginner).with_header("idempotency-key", "first")
    _ = simulate(() => same_call.post_call(shop.reserve("Mill 1", hours(9, 10))))
    _ = same_call.send(shop.reserve("Mill 1", hours(9, 10)))
    restart()
    expect shop.loads() == [3, 3, 0, 0, 0, 0, 0, 0]
  })
}

test "a canceled booking frees its points, and another student can't cancel it" {
  play(() => {
    shop = open_shop(points: 3)
    (ann, bo) = (shop.student("ann", :beginner), shop.student("bo", :beginner))
    canceling = Server.bookings.cancel(march(2), ann.send(shop.reserve("Mill 1", hours(9, 10))))
    expect bo.send(canceling) fails e and e.kind is :not_found
    ann.send(canceling)
    _ = bo.send(shop.reserve("Mill 2", hours(9, 10)))
  })
}

test "a student walks in, and later finishes early, which keeps the time that's over" {
  play(() => {
    shop = open_shop(points: 6)
    ann = shop.student("ann", :improving)
    wait(24h + 10m)
    canceling = Server.bookings.cancel(march(2), ann.send(shop.reserve("Mill 1", hours(9, 12))))
    wait(90m)
    ann.send(canceling)
    expect shop.loads() == [2, 2, 2, 0, 0, 0, 0, 0]
    expect ann.send(canceling) fails e and e.message == "That booking is already over."
  })
}

test "a shift can't be cut below what's booked in it" {
  play(() => {
    shop = open_shop(points: 6)
    _ = shop.student("ann", :beginner).send(shop.reserve("Mill 1", hours(11, 13)))
    expect shop.change_shift(hours(9, 13), 2) fails e
      and e.message == "3 points are booked at 11:00 am, so the shift needs at least that many."
    expect shop.change_shift(hours(9, 12), 6) fails e
      and e.message.starts_with("That would leave the 11:00 am–1:00 pm booking unsupervised.")
    shop.change_shift(hours(11, 13), 3)
  })
}

// ## Through the page

test "a student's list has their own bookings in order, and they cancel one" with test_tabs {
  play(() => {
    shop = open_shop()
    (ann, bo) = (shop.student("ann", :improving), shop.student("bo", :improving))
    _ = ann.send(shop.reserve("Lathe 2", hours(12, 13)))
    _ = ann.send(shop.reserve("Mill 1", hours(9, 10)))
    _ = bo.send(shop.reserve("Mill 2", hours(9, 10)))
    tab = ann.open_tab("/bookings")
    expect tab.texts(css(".bookings div > *"))
      == ["Mill 1", "Tuesday, 9:00–10:00 am", "Lathe 2", "Tuesday, 12:00–1:00 pm"]
    expect tab.texts(css(".cost")) == ["2 points", "2 points"]

    tab.click("Cancel Mill 1 on Tue, Mar 2, 9:00–10:00 am")
    tab.click("Cancel the booking")
    expect shop.loads() == [2, 2, 0, 0, 0, 0, 2, 2]

    tab.click("Sheet")
    tab.click("You on Lathe 2, 12:00–1:00 pm")
    tab.click("Cancel Lathe 2 on Tue, Mar 2, 12:00–1:00 pm")
    tab.click("Cancel the booking")
    tab.click("My bookings")
    expect tab.is_visible("Find a machine")
  })
}

test "ending a booking asks first, and only a supervisor is asked for a reason" with test_tabs {
  play(() => {
    (shop, Class { ann, bo, .. }) = full_shop()
    wait(25h + 10m)
    tab = ann.open_tab("/bookings")
    tab.click(css("button", text: "End booking"))
    expect tab.texts(css("dialog h2, dialog p")) == [
      "End this booking?",
      "Lathe 1 on Tue, Mar 2, 9:00–11:00 am",
      "The machine and the attention go back on the sheet for someone else.",
    ]
    expect not tab.is_visible("Reason (optional)")
    tab.click("Keep it")
    expect tab.count(css("dialog")) == 0 and shop.loads() == [6, 6, 6, 6, 3, 3, 0, 0]
    tab.click(css("button", text: "End booking"))
    tab.click("End the booking")
    expect shop.loads() == [6, 6, 3, 3, 3, 3, 0, 0] and reasons_given(ann).is_empty()

    office = shop.supervisor.open_tab("/students/{id_of(bo)}")
    office.click("End Mill 1 on Tue, Mar 2, 9:00 am–12:00 pm")
    expect office.texts(css("dialog form p")) == ["bo will be told."]
    office.type("Reason (optional)", "Left early")
    office.click("End the booking")
    expect reasons_given(bo) == ["Admin canceled it: Left early"]
    expect shop.loads() == [6, 6, 0, 0, 0, 0, 0, 0]
  })
}

test "time on a kind of machine counts only that student's half hours that are over"
    with test_tabs {
  play(() => {
    shop = open_shop()
    (ann, bo) = (shop.student("ann", :improving), shop.student("bo", :improving))
    _ = ann.send(shop.reserve("Lathe 1", hours(9, 10)))
    _ = ann.send(shop.reserve("Mill 1", hours(10, 12)))
    _ = ann.send(shop.reserve("Lathe 1", hours(12, 13)))
    _ = bo.send(shop.reserve("Lathe 2", hours(9, 11)))
    wait(26h + 40m)
    tab = ann.open_tab("/ratings")
    expect tab.texts(css(".experience"))
      == ["1 h on the lathe so far", "1 h 30 min on the mill so far"]
    tab.click("My bookings")
    expect tab.texts(css(".bookings div > strong")) == ["Mill 1", "Lathe 1"]
    expect tab.count(css(".badge", text: "Under way")) == 1
    expect shop.supervisor.open_tab("/students").texts(css(".experience"))
      == ["1 h", "1 h 30 min", "2 h"]
  })
}
