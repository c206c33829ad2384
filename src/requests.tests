import tasks
import test_tabs { css }
import server/scenarios { anonymous, wait }
import ./account { joined }
import ./main { play }
import ./test_shop {
  Class, Shop, between, bookings_of, full_shop, hours, march, post_shift, reasons_given,
  requests_of, restart,
}

with scenarios

test "a request holds nothing, and says what it lacks and how many are older" {
  play(() => {
    (shop, Class { ann, cy, di, ed, .. }) = full_shop()
    _ = cy.send(shop.wait_for("any lathe", hours(10, 12)))
    _ = di.send(shop.wait_for("Mill 1", between(10.5, 11.5)))
    _ = ed.send(shop.wait_for("Mill 1", between(11.5, 12.0)))
    _ = ed.send(shop.wait_for("Lathe 2", hours(9, 10)))
    expect shop.loads() == [6, 6, 6, 6, 3, 3, 0, 0]

    shown = [ann, cy, di, ed].flat_map(student => requests_of(student))
    expect shown.map(it => (it.machine[..], it.lacks_machine, it.lacks_attention, it.older)) == [
      ("Any lathe", false, true, 0),
      ("Mill 1", true, true, 1),
      ("Lathe 2", false, true, 0),
      ("Mill 1", true, false, 1),
    ]

    // Ann takes the attention that Cy would have needed from 11:00.
    _ = ann.send(shop.reserve("Lathe 2", hours(11, 12)))
  })
}

test "each mistake in joining is explained" {
  play(() => {
    (shop, Class { ann, cy, .. }) = full_shop()
    post_shift(shop.supervisor, march(1), hours(9, 11), 6)
    post_shift(shop.supervisor, march(2), hours(13, 15), 6)
    shop.set_status("Lathe 2", :down(march(3)))
    _ = cy.send(shop.wait_for("any lathe", hours(9, 10)))
    mistakes = [
      (
        ann,
        shop.wait_for("Mill 2", hours(10, 12)),
        "You already have a machine for 9:00–11:00 am.",
      ),
      (
        cy,
        shop.wait_for("Mill 1", between(9.5, 11.0)),
        "You're already waiting for 9:00–10:00 am.",
      ),
      (cy, shop.wait_for("Lathe 2", hours(10, 11)), "Lathe 2 is out of service."),
      (cy, shop.wait_for("Mill 1", hours(9, 10), day: march(1)), "That time has already begun."),
      (
        cy,
        shop.wait_for("any mill", hours(12, 14)),
        "A request has to fit within one of the supervisor's shifts.",
      ),
      (
        cy,
        Server.requests.join(march(2), :machine("nothing"), hours(10, 11)),
        "The shop has no such machine.",
      ),
      (
        joined("flo"),
        shop.wait_for("any mill", hours(9, 10)),
        "Ask a supervisor to rate you on the mill first.",
      ),
      (shop.supervisor, shop.wait_for("Mill 1", hours(9, 10)), "Only students wait for a place."),
    ]

    for (person, call, reason) in mistakes {
      expect person.send(call) fails e and e.message == reason
    }

    expect anonymous().send(shop.wait_for("Mill 1", hours(9, 10))) fails e and e.kind is :signed_out
    expect requests_of(cy).size == 1
  })
}

const too_many = "You can have 5 requests waiting. Withdraw one first."

fn half_hour(slot: Int) -> Period { Period { from: slot, to: slot + 1 } }

test "a student has five requests at most, and reserving withdraws those that it overlaps" {
  play(() => {
    (shop, Class { cy, di, ed, .. }) = full_shop()
    for slot in 18..23 { _ = ed.send(shop.wait_for("Mill 1", half_hour(slot))) }
    expect ed.send(shop.wait_for("Mill 1", half_hour(23))) fails e and e.message == too_many
    _ = ed.send(shop.reserve("Mill 2", hours(11, 12)))
    expect requests_of(ed).map(it => it.period.from) == [18, 19, 20, 21]

    expect ed.send(shop.wait_for("any lathe", hours(9, 10))) fails e
      and e.message == "You're already waiting for 9:00–9:30 am."
    for request in requests_of(ed) {
      expect di.send(Server.requests.withdraw(march(2), request.id)) fails e
        and e.kind is :not_found
    }

    expect cy.send(shop.wait_for("any lathe", hours(12, 13))).reserved == "Lathe 1"
    expect bookings_of(cy) == ["Lathe 1, 12:00–1:00 pm, at 3"] and requests_of(cy).is_empty()
    expect shop.loads() == [6, 6, 6, 6, 4, 4, 3, 3]
    expect reasons_given(cy).is_empty() and reasons_given(ed).is_empty()
  })
}

test "the five are counted over every day, but not one that fits, has lapsed or was withdrawn" {
  play(() => {
    (shop, Class { cy, .. }) = full_shop()
    post_shift(shop.supervisor, march(3), hours(9, 13), 2)
    for slot in 18..23 { _ = cy.send(shop.wait_for("Mill 1", half_hour(slot))) }
    expect cy.send(shop.wait_for("Mill 2", hours(12, 13))).reserved == "Mill 2"

    sixth = shop.wait_for("any mill", hours(9, 10), day: march(3))
    expect cy.send(sixth) fails e and e.message == too_many
    if each(true, false) {
      wait(24h)
    } else {
      cy.send(Server.requests.withdraw(march(2), requests_of(cy)[0].id))
    }

    _ = cy.send(sixth)
    expect requests_of(cy).map(it => it.period.from) == [19, 20, 21, 22, 18]
  })
}

test "six requests race, and just five are taken" {
  play(() => {
    (shop, Class { ed, .. }) = full_shop()
    simulate(only: [], () => {
      replies = tasks.map_index(6, i => ed.post_call(shop.wait_for("Mill 1", half_hour(18 + i))))
      expect replies.count(reply => reply.status() == 200) == 5
    })

    restart()
    expect requests_of(ed).size == 5
  })
}

// ## Through the page

// Cy waits for any lathe for 10:00–12:00, and then Di for Mill 2 for 10:00–11:00. There's a
// second shift that day.
fn two_waiting() -> (Shop, Class) {
  (shop, class) = full_shop()
  post_shift(shop.supervisor, march(2), hours(14, 16), 1)
  _ = class.cy.send(shop.wait_for("any lathe", hours(10, 12)))
  _ = class.di.send(shop.wait_for("Mill 2", hours(10, 11)))
  (shop, class)
}

test "a student sees their own requests under the shift and with their bookings" with test_tabs {
  play(() => {
    (shop, Class { ann, di, ed, .. }) = two_waiting()
    _ = ed.send(shop.wait_for("Lathe 1", between(10.5, 11.0)))
    _ = ed.send(shop.wait_for("Mill 1", hours(11, 12)))
    expect ed.open_tab("/").texts(css(".lack, .older")) == [
      "Waiting for a machine and supervision", "2 older requests overlap it",
      "Waiting for a machine", "1 older request overlaps it",
    ]

    tab = di.open_tab("/")
    (lack, older) = ("Waiting for supervision", "1 older request overlaps it")
    expect tab.texts(css(".requests div > *")) == ["Mill 2", "10:00–11:00 am", lack, older]
    expect not tab.screen().contains("cy") and ann.open_tab("/").count(css(".waiting")) == 0
    tab.click("My bookings")
    expect tab.texts(css(".requests div > *")) == ["Mill 2", "Tuesday, 10:00–11:00 am", lack, older]
    tab.click("Withdraw your request: Mill 2 on Tue, Mar 2, 10:00–11:00 am")
    tab.click("Withdraw the request")
    expect tab.count(css(".requests")) == 0 and reasons_given(di).is_empty()
  })
}

test "a supervisor sees each shift's list under it, oldest first, and removes one" with test_tabs {
  play(() => {
    (shop, Class { bo, cy, di, .. }) = two_waiting()
    _ = bo.send(shop.wait_for("Lathe 1", hours(14, 15)))
    _ = di.send(shop.wait_for("any mill", hours(9, 10)))
    tab = shop.supervisor.open_tab("/")
    expect tab.texts(css(".board:first-of-type td:not(:last-child)"))
        .chunks(4)
        .map(row => row.join(" | "))
      == [
        "cy | Any lathe | 10:00 am–12:00 pm | 3",
        "di | Mill 2 | 10:00–11:00 am | 2",
        "di | Any mill | 9:00–10:00 am | 2",
      ]
    expect tab.texts(css(".board:last-of-type td strong")) == ["bo"]

    tab.click("Remove cy's request: Any lathe on Tue, Mar 2, 10:00 am–12:00 pm")
    tab.type("Reason (optional)", "See me first.")
    tab.click("Remove the request")
    expect tab.texts(css("td strong")) == ["di", "di", "bo"]
    expect cy.open_tab("/ratings").texts(css(".lost-booking p")) == [
      "Request closed: Any lathe on Tue, Mar 2, 10:00 am–12:00 pm. Admin removed it: See me first.",
    ]
  })
}

test "a student waits from a taken half hour, or from one that's short of attention"
    with test_tabs {
  play(() => {
    (_, Class { cy, .. }) = full_shop()
    tab = cy.open_tab("/")
    (cell, button, shown) = each(
      ("Lathe 1 at 10:00 am", "Wait for Lathe 1", "Lathe 1"),
      ("Mill 2 at 10:00 am", "Wait for any mill", "Any mill"),
    )
    tab.click(cell)
    tab.type("Until", "12:00 pm (2 h)")
    expect tab.is_disabled("Reserve")
    tab.click(button)
    expect tab.is_visible("You're on the waiting list for Tue, Mar 2, 10:00 am–12:00 pm.")
    expect tab.texts(css(".requests strong")) == [shown] and tab.count(css("dialog")) == 0
  })
}

test "waiting for any machine reserves one that's free" with test_tabs {
  play(() => {
    (_, Class { cy, .. }) = full_shop()
    tab = cy.open_tab("/")
    tab.click("Mill 1 at 11:30 am")
    tab.click("Wait for any mill")
    expect tab.is_visible("Mill 2 is yours on Tue, Mar 2, 11:30 am–12:00 pm.")
    expect tab.count(css(".waiting")) == 0 and bookings_of(cy).size == 1
  })
}

test "the dialog says why a student can't wait" with test_tabs {
  play(() => {
    (_, Class { ann, cy, ed, .. }) = two_waiting()
    wait(24h + 40m)
    (student, cell, why) = each(
      (ann, "Mill 1 at 10:30 am", "You can't wait for a time when you have a machine."),
      (cy, "Mill 1 at 11:00 am", "You're already waiting for 10:00 am–12:00 pm."),
      (ed, "Mill 1 at 9:30 am", "You can't wait for a time that has begun."),
    )
    tab = student.open_tab("/")
    expect not tab.is_visible("Mill 1 at 9:00 am")
    tab.click(cell)
    expect tab.texts(css(".wait-offer > *")) == [why]
  })
}

test "a sixth request is refused, and the page says first what reserving withdraws" with test_tabs {
  play(() => {
    (shop, Class { ed, .. }) = full_shop()
    for slot in 18..23 { _ = ed.send(shop.wait_for("Mill 1", half_hour(slot))) }
    tab = ed.open_tab("/")
    tab.click("Mill 1 at 11:30 am")
    tab.click("Wait for Mill 1")
    expect tab.has_text(css("dialog"), too_many)
    tab.press("escape")

    tab.click("Mill 2 at 11:30 am")
    expect tab.count(css(".withdraws, .wait-offer")) == 0
    tab.type("From", "11:00 am")
    tab.type("Until", "12:00 pm (1 h)")
    expect tab.texts(css(".withdraws"))
      == ["Reserving withdraws your request: Mill 1, 11:00–11:30 am."]
    tab.click("Reserve")
    expect tab.count(css(".requests li")) == 4
  })
}

test "a request that has lapsed is on nobody's screen" with test_tabs {
  play(() => {
    (shop, Class { cy, .. }) = two_waiting()
    wait(25h + 10m)
    expect shop.supervisor.open_tab("/").count(css(".waiting")) == 0
    expect cy.open_tab(each("/", "/bookings")).count(css(".requests, .alert")) == 0
  })
}

test "both lists fit a phone" with test_tabs {
  play(() => {
    (shop, Class { cy, .. }) = two_waiting()
    (viewer, address) = each((shop.supervisor, "/"), (cy, "/"), (cy, "/bookings"))
    tab = viewer.open_tab(address)
    tab.resize(390, 800)
    expect not tab.overflows_horizontally(css("html"))
    expect not tab.overflows_horizontally(css(".waiting, main > section"))
  })
}
