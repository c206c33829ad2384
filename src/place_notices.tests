// What a notice that gave a student a place later says of it, on the page and in a mail that's
// still waiting.
import test_tabs { css }
import server/scenarios { TestClient, checkpoint, set_peer, wait }
import ../share/headline { Headline }
import ./main { play }
import ./moves
import ./notices
import ./sheet { Booking, Sheet, Shift }
import ./state { Notice, State }
import ./test_shop {
  Class, Shop, between, canceling, dismiss_first, full_shop, headlines_to, hours, mails_to, march,
  moved_subject, please_cancel, post_shift, rate, reasons_given, requests_of,
  restart_with_relay_back, subjects_to,
}

with scenarios

// The student waits for Lathe 1 for 9:00–11:00, and gets it when Ann cancels.
fn give_place(shop: Shop, class: Class, student: TestClient) {
  _ = student.send(shop.wait_for("Lathe 1", hours(9, 11)))
  class.ann.send(canceling(class.ann))
}

// On Tuesday, when that place's first half hour is over.
const until_9_40 = 24h + 40m

fn notices_of(student: TestClient) -> List<Text> {
  student.send(Server.notices.mine()).map(it => "{it.headline.label}: {it.machine}. {it.reason}")
}

// Their first notice that isn't of a cancellation.
fn news_of_place(student: TestClient) -> Text {
  copy (notices_of(student).first_where(it => not it.starts_with("Canceled")) else never)
}

const has_lathe_1 = "You have a place: Lathe 1. {please_cancel}"
const left_lathe_1 = "You had a place: Lathe 1. It has since been moved to another machine."
const lost_lathe_1 = "You had a place: Lathe 1. It has since been canceled."
const got_lathe_2 = "You have a new machine: Lathe 2. Admin moved your booking from Lathe 1."

const lost_lathe_2 =
  "You had a place: Lathe 2. Admin moved your booking from Lathe 1. It has since been canceled."

// ## A place that's canceled

test "a place is an ordinary booking, and dismissing the good news leaves the bad" with test_tabs {
  play(() => {
    (shop, Class { ann, cy, .. }) = full_shop()
    _ = cy.send(shop.wait_for("any lathe", hours(9, 11)))
    ann.send(canceling(ann))
    tab = cy.open_tab("/ratings")
    tab.set_network(:late_request(1500ms))
    tab.click(css(".good-news button"))
    shop.supervisor.send(canceling(cy))
    expect shop.loads() == [3, 3, 3, 3, 3, 3, 0, 0] and requests_of(cy).is_empty()
    expect reasons_given(cy).size == 2
    wait(10s)
    expect reasons_given(cy) == ["Admin canceled it."] and tab.count(css(".good-news")) == 0
  })
}

test "good news that's still waiting isn't mailed if it's dismissed, and says so if it's stale" {
  play(() => {
    (shop, Class { ann, cy, .. }) = full_shop()
    _ = cy.send(shop.wait_for("any lathe", hours(9, 11)))
    set_peer("smtp", :down)
    ann.send(canceling(ann))
    is_dismissed = each(true, false)
    if is_dismissed { dismiss_first(cy) } else { cy.send(canceling(cy)) }

    since = restart_with_relay_back()
    wait(5m)
    stale: List<Text> = [
      "You had a place: Lathe 1 on Tue, Mar 2, 9:00-11:00 am.",
      "It has since been canceled.",
    ]
    if is_dismissed {
      expect mails_to("cy", since).is_empty()
    } else {
      expect mails_to("cy", since) == [stale]
    }
  })
}

test "of two places that came together, only the one that's canceled says so" {
  play(() => {
    (shop, Class { ann, cy, .. }) = full_shop()
    for during in [hours(10, 11), hours(9, 10)] { _ = cy.send(shop.wait_for("Lathe 1", during)) }
    ann.send(canceling(ann))
    cy.send(canceling(cy))
    expect notices_of(cy) == [lost_lathe_1, has_lathe_1]
    expect shop.loads() == [3, 3, 6, 6, 3, 3, 0, 0]
  })
}

// ## A place that's cut short

type Ending = by_supervisor | by_student | retired | unrated | shift_canceled

test "a place that's cut short says that it was canceled, however that happened" {
  play(() => {
    (shop, class) = full_shop()
    (cy, ending) = (class.cy, each(Ending.all))
    give_place(shop, class, cy)
    wait(until_9_40)
    match ending {
      :by_supervisor => shop.supervisor.send(canceling(cy))
      :by_student => cy.send(canceling(cy))
      :retired => shop.set_status("Lathe 1", :retired)
      :unrated => rate(shop.supervisor, cy, :lathe, :unrated)
      :shift_canceled => shop.cancel_shift()
    }

    expect news_of_place(cy) == lost_lathe_1
    expect reasons_given(cy).size == if ending is :by_student { 1 } else { 2 }
    if ending is not :shift_canceled { expect shop.loads() == [6, 3, 3, 3, 3, 3, 0, 0] }
  })
}

test "a place that carries on under a new rating isn't canceled, unless it's then cut short"
    with test_tabs {
  play(() => {
    (shop, class) = full_shop()
    di = class.di
    give_place(shop, class, di)
    wait(until_9_40)
    rate(shop.supervisor, di, :lathe, :beginner)
    expect shop.loads() == [5, 6, 6, 6, 3, 3, 0, 0] and news_of_place(di) == has_lathe_1
    wait(30m)
    shop.supervisor.send(canceling(di))
    expect shop.loads() == [5, 6, 3, 3, 3, 3, 0, 0]
    expect di.open_tab("/ratings").texts(css(".alert p")) == [
      "You had a place: Lathe 1 on Tue, Mar 2, 9:00–11:00 am. It has since been canceled.",
      "Canceled: Lathe 1 on Tue, Mar 2, 9:30–11:00 am. Admin canceled it.",
    ]
  })
}

test "a place that runs to its end isn't canceled" {
  play(() => {
    (shop, class) = full_shop()
    give_place(shop, class, class.di)
    wait(until_9_40)
    if each(false, true) { rate(shop.supervisor, class.di, :lathe, :beginner) }
    wait(90m)
    expect news_of_place(class.di) == has_lathe_1
  })
}

test "a place stays canceled if its student reserves that time again, and is then moved" {
  play(() => {
    (shop, class) = full_shop()
    di = class.di
    give_place(shop, class, di)
    wait(until_9_40)
    if each(false, true) { rate(shop.supervisor, di, :lathe, :beginner) }
    di.send(canceling(di))
    id = di.send(shop.reserve("Lathe 1", between(9.5, 11.0)))
    expect news_of_place(di) == lost_lathe_1
    _ = shop.supervisor.send(Server.moves.move(march(2), id, shop.machine_ids["Lathe 2"]))
    expect news_of_place(di) == lost_lathe_1
  })
}

test "a mail that's waiting doesn't offer a place that has been cut short" {
  play(() => {
    (shop, Class { ann, cy, .. }) = full_shop()
    _ = cy.send(shop.wait_for("Lathe 1", hours(9, 11)))
    wait(23h + 50m)
    set_peer("smtp", :down)
    ann.send(canceling(ann))
    wait(45m)
    cy.send(canceling(cy))
    since = checkpoint()
    set_peer("smtp", :ok)
    wait(15m)
    expect mails_to("cy", since)
      == [["You had a place: Lathe 1 on Tue, Mar 2, 9:00-11:00 am.", "It has since been canceled."]]
  })
}

test "a place that's ended during an outage is mailed as lost, and then its cancellation is" {
  play(() => {
    (shop, Class { ann, cy, .. }) = full_shop()
    _ = cy.send(shop.wait_for("Lathe 1", hours(9, 11)))
    wait(23h + 50m)
    since = checkpoint()
    set_peer("smtp", :down)
    ann.send(canceling(ann))
    wait(45m)
    shop.supervisor.send(canceling(cy))
    set_peer("smtp", :ok)
    wait(15m)
    expect headlines_to("cy", since) == ["You had a place", "Canceled"]
  })
}

test "a place that an earlier release cut in two is told from one that it ended" {
  begun = Booking {
    student_id: "cy",
    machine_id: "lathe",
    kind: :lathe,
    period: hours(9, 10),
    points: 2,
  }

  rest = Booking { ..begun, period: hours(10, 11), points: 3 }
  notice = Notice {
    day: march(2),
    period: hours(9, 11),
    machine: "",
    reason: "",
    news: :booked("a"),
  }

  (next, headline) = each(
    (rest, Headline.has_place),
    (Booking { ..rest, student_id: "di" }, Headline.had_place),
    (Booking { ..rest, machine_id: "other" }, Headline.had_place),
    (Booking { ..rest, first_id: "b" }, Headline.had_place),
  )
  open = Sheet {}.with_shift("am", Shift { hours: hours(9, 13), points: 6 })
  var db = State {}
  db.sheets.put(march(2), open.with_booking("a", begun).with_booking("b", next))
  expect notices.shown(db, "a-request", notice).headline == headline
}

// ## A place that's moved

test "no notice goes on giving a student a machine that they've left or lost" {
  play(() => {
    (shop, class) = full_shop()
    give_place(shop, class, class.cy)
    wait(2m)
    (cy, since) = (class.cy, checkpoint())
    _ = shop.supervisor.send(shop.moving(cy, "Lathe 2"))
    expect notices_of(cy) == [left_lathe_1, got_lathe_2]
    wait(2m)
    expect mails_to("cy", since).map(lines => lines.size) == [2]

    move_back = shop.moving(cy, "Lathe 1")
    shop.supervisor.send(canceling(cy))
    expect notices_of(cy) == ["Canceled: Lathe 2. Admin canceled it.", lost_lathe_1, lost_lathe_2]
    expect shop.supervisor.send(move_back) fails e
      and e.message == "That booking is no longer on the sheet."
    expect shop.loads() == [3, 3, 3, 3, 3, 3, 0, 0]
  })
}

test "mail that's waiting says where a booking has moved on, and gives each move's reason" {
  play(() => {
    (shop, class) = full_shop()
    set_peer("smtp", :down)
    give_place(shop, class, class.cy)
    _ = shop.supervisor.send(shop.moving(class.cy, "Lathe 2", "It chatters"))
    _ = shop.supervisor.send(shop.moving(class.cy, "Lathe 1", "Mended!"))
    since = restart_with_relay_back()
    wait(5m)
    (when, moved_on) =
      ("on Tue, Mar 2, 9:00-11:00 am.", "It has since been moved to another machine.")
    expect mails_to("cy", since).map(lines => lines.join(" ")) == [
      "You had a place: Lathe 1 {when} {moved_on}",
      "You had a place: Lathe 2 {when} Admin moved your booking from Lathe 1: It chatters. {moved_on}",
      "You have a new machine: Lathe 1 {when} Admin moved your booking from Lathe 2: Mended!",
    ]
    expect subjects_to("cy", since) == List.filled(3, Text(moved_subject))
  })
}

test "dismissing one move's notice neither hides the next nor revives an earlier one" {
  play(() => {
    (shop, class) = full_shop()
    give_place(shop, class, class.cy)
    cy = class.cy
    _ = shop.supervisor.send(shop.moving(cy, "Lathe 2"))
    dismissing = Server.notices.dismiss(cy.send(Server.notices.mine())[1].id)
    _ = shop.supervisor.send(shop.moving(cy, "Lathe 1"))
    cy.send(dismissing)
    expect notices_of(cy)
      == [left_lathe_1, "You have a new machine: Lathe 1. Admin moved your booking from Lathe 2."]
  })
}

test "notices follow a booking that's under way, through each cut and to an early end" {
  play(() => {
    (shop, class) = full_shop()
    cy = class.cy
    rate(shop.supervisor, cy, :lathe, :practiced)
    give_place(shop, class, class.cy)
    wait(until_9_40)
    rate(shop.supervisor, cy, :lathe, :improving)
    _ = shop.supervisor.send(shop.moving(cy, "Lathe 2"))
    expect notices_of(cy) == [left_lathe_1, got_lathe_2]

    wait(30m)
    rate(shop.supervisor, cy, :lathe, :beginner)
    expect notices_of(cy) == [left_lathe_1, got_lathe_2]
    wait(each(0m, 30m))
    cy.send(canceling(cy))
    expect notices_of(cy) == [lost_lathe_1, lost_lathe_2]
  })
}

test "a move leaves the notices about a student's other bookings alone" {
  play(() => {
    (shop, Class { ann, .. }) = full_shop()
    post_shift(shop.supervisor, march(3), hours(9, 13), 6)
    for (day, during) in [(march(2), hours(11, 12)), (march(3), hours(9, 11))] {
      id = ann.send(shop.reserve("Lathe 2", during, day))
      _ = shop.supervisor.send(Server.moves.move(day, id, shop.machine_ids["Lathe 1"]))
    }

    before = notices_of(ann)
    _ = shop.supervisor.send(shop.moving(ann, "Lathe 2"))
    expect before.size == 2 and notices_of(ann) == [got_lathe_2] + before
  })
}
