import calls { Seen }
import random
import test_tabs { BrowserTab, css }
import server/scenarios { TestClient, move_clock, wait }
import ./account { joined, signed_in }
import ./machines { Details }
import ./main { play }
import ./shifts
import ./students
import ./test_shop { Shop, bookings_of, full_shop, hours, march, open_shop, post_shift, rate }

with scenarios

// Draws a machine's lane with a letter for each cell, such as o for open and s for short of
// attention.
pub fn lane(tab: BrowserTab, number: Int) -> Text {
  cells = ".machine:nth-of-type({number + 2}) > .cell"
  var letters = ""
  for index in 0..tab.count(css(cells)) {
    classes = tab.attribute(css("{cells}:nth-child({index + 2})"), "class") else ""
    for (class, letter) in [
      ("open", "o"), ("short", "s"), ("shut", "-"), ("taken", "T"), ("booked", "B"),
    ] {
      if classes.words().list().has(class) { letters.add(letter) }
    }
  }

  letters
}

// Of the 5 points, Ann takes 3 from 10:00 to 12:00, and Bo takes 2 from 11:00 to 1:00.
fn busy_shop() -> (Shop, TestClient) {
  shop = open_shop(points: 5)
  (ann, bo) = (shop.student("ann", :beginner), shop.student("bo", :improving))
  _ = ann.send(shop.reserve("Lathe 1", hours(10, 12)))
  _ = bo.send(shop.reserve("Mill 2", hours(11, 13)))
  (shop, ann)
}

test "the supervisor sees the load through the shift, and who is on each machine" with test_tabs {
  play(() => {
    tab = busy_shop().0.supervisor.open_tab("/")
    expect tab.texts(css("h1")) == ["Tuesday, March 2, 2027"]
    expect tab.texts(css(".figure")) == ["0", "0", "3", "3", "5", "5", "2", "2"]
    expect tab.texts(css(".full .figure")) == ["5", "5"]
    expect tab.attribute(css(".load:nth-child(4) .gauge > span"), "style")?.contains("60%") == true
    expect tab.texts(css(".machine .booked > span")) == ["ann", "bo"]
    expect [1, 2, 3, 4].map(number => lane(tab, number))
      == ["ooBoo", "oooossoo", "oooossoo", "ooooB"]
    expect tab.attribute(css(".fullness"), "aria-label") == "50% of the attention is booked"

    tab.click("Shifts")
    expect tab.texts(css(".peak")) == ["5 of 5"]
  })
}

test "a student sees which free machines have enough supervision for their rating" with test_tabs {
  play(() => {
    (shop, _) = busy_shop()
    cy = shop.student("cy", :beginner)
    rate(shop.supervisor, cy, :mill, :improving)
    tab = cy.open_tab("/")
    expect [1, 2, 3, 4].map(number => lane(tab, number))
      == ["ooToo", "oossssoo", "oooossoo", "ooooT"]
    expect not tab.is_visible("Post a shift") and tab.count(css(".week .own")) == 0
  })
}

test "a student's own booking, and the time that's over, close the other machines" with test_tabs {
  play(() => {
    (_, ann) = busy_shop()
    wait(24h + 35m)
    tab = ann.open_tab("/")
    expect [1, 2].map(number => lane(tab, number)) == ["-oBoo", "-o----oo"]
    expect tab.is_visible("On now") and tab.count(css(".week .own")) == 1
  })
}

test "someone who isn't rated is told why they can't reserve" with test_tabs {
  play(() => {
    _ = busy_shop()
    tab = joined("cy").open_tab("/")
    expect lane(tab, 1) == "--T--"
      and tab.has_text(css(".alert"), "once a supervisor has rated you")
  })
}

test "the week shows each day's shifts in order, and leads to other days" with test_tabs {
  play(() => {
    shop = open_shop()
    post_shift(shop.supervisor, march(4), hours(14, 17), 4)
    post_shift(shop.supervisor, march(4), hours(9, 11), 4)
    tab = shop.supervisor.open_tab("/?day=2027-03-04")
    expect tab.texts(css(".board h2")) == ["9:00–11:00 am", "2:00–5:00 pm"]
    expect tab.texts(css(".week small")) == [
      "Closed", "9:00 am–1:00 pm", "Closed", "9:00–11:00 am", "2:00–5:00 pm", "Closed", "Closed",
      "Closed",
    ]
    tab.click("Next week")
    expect tab.texts(css("h1")) == ["Thursday, March 11, 2027"]
    expect tab.is_visible("No supervisor is on, so the shop is closed.")
    tab.visit(each("/?day=9999-12-31", "/?day=0000-01-01"))
    expect tab.is_visible("No supervisor is on, so the shop is closed.")
  })
}

test "a booking is drawn under the half hours that it takes" with test_tabs {
  play(() => {
    tab = busy_shop().1.open_tab("/")
    for (cell, first, last) in [(".booked", 2, 5), (".taken", 4, 7)] {
      drawn = tab.bounding_box(css(".machine {cell}"))
      left = tab.bounding_box(css(".load:nth-child({first + 2})"))
      right = tab.bounding_box(css(".load:nth-child({last + 2})"))
      expect (drawn.x - left.x).abs() < 1.0
      expect (drawn.x + drawn.width - right.x - right.width).abs() < 1.0
    }
  })
}

test "the sheet opens at the next day with a shift that isn't over" {
  play(() => {
    shop = open_shop()
    post_shift(shop.supervisor, march(1), hours(9, 10), 6)
    expect shop.supervisor.send(Server.timetable.of_day(none)).day == march(1)
    wait(1h)
    expect shop.supervisor.send(Server.timetable.of_day(none)).day == march(2)
  })
}

test "a new shop's supervisor is shown how to begin" with test_tabs {
  play(() => {
    tab = signed_in("admin").open_tab("/")
    expect tab.is_visible("Set up your shop")
    _ = open_shop()
    tab.reload()
    expect not tab.is_visible("Set up your shop")
  })
}

// ## Reserving from the sheet

test "a student sees why a period wouldn't work, and reserves one that does" with test_tabs {
  play(() => {
    (shop, _) = busy_shop()
    tab = shop.student("cy", :improving).open_tab("/")
    tab.click("Lathe 2 at 9:30 am")
    expect tab.texts(css(".verdicts p")) == [
      "Lathe 2 is free.",
      "There's enough supervision. You need 2 points, and the supervisor has 2 to spare.",
    ]

    tab.type("Until", "11:30 am (2 h)")
    expect tab.texts(css(".verdicts p")) == [
      "Lathe 2 is free.",
      "There isn't enough supervision at 11:00 am. You need 2 points, and the supervisor has 0 to spare.",
    ]
    expect tab.is_disabled("Reserve")

    tab.type("From", "9:00 am")
    tab.click("Reserve")
    expect tab.is_visible("Lathe 2 is yours on Tue, Mar 2, 9:00–11:00 am.")
    expect lane(tab, 2) == "Bssoo" and shop.loads() == [2, 2, 5, 5, 5, 5, 2, 2]
  })
}

test "the dialog says when the machine or the student isn't free" with test_tabs {
  play(() => {
    (_, ann) = busy_shop()
    tab = ann.open_tab("/")
    tab.click("Reserve Mill 2")
    tab.type("From", "12:00 pm")
    expect tab.is_visible("Mill 2 is taken for 11:00 am–1:00 pm.") and tab.is_disabled("Reserve")
    tab.type("From", "10:30 am")
    expect tab.is_visible("You have another machine at 10:30 am.")
  })
}

test "the dialog says what's in the way, and offers no wait that couldn't cure it" with test_tabs {
  play(() => {
    (shop, class) = full_shop()
    shop.set_status("Mill 2", :down(none))
    cases: List<(TestClient, Str, List<Text>)> = [
      (class.ann, "Mill 2", ["Mill 2 is out of service."]),
      (class.ann, "Lathe 1", ["You already have Lathe 1 for 9:00–11:00 am."]),
      (
        joined("flo"),
        "Lathe 2",
        ["Lathe 2 is free.", "A supervisor has to rate you on the lathe first."],
      ),
    ]

    for (student, machine, said) in cases {
      tab = student.open_tab("/")
      tab.click("Reserve {machine}")
      tab.type("From", "10:00 am")
      expect tab.texts(css(".verdicts p"))[..said.size] == said
      expect tab.is_disabled("Reserve") and tab.count(css(".wait-offer")) == 0
    }
  })
}

test "of two students who both see the last points as free, the second is told" with test_tabs {
  play(() => {
    shop = open_shop(points: 4)
    (ann, bo) =
      (shop.student("ann", :beginner).open_tab("/"), shop.student("bo", :beginner).open_tab("/"))
    ann.click("Lathe 1 at 9:00 am")
    bo.click("Mill 1 at 9:00 am")
    bo.set_network(:late_request(2s))
    bo.click("Reserve")
    ann.click("Reserve")
    wait(10s)
    expect bo.is_visible(
      "Mill 1 is free, but at 9:00 am the supervisor has only 1 point left, and you need 3."
    )
    expect shop.loads() == [3, 3, 3, 3, 0, 0, 0, 0]
  })
}

test "a reservation is made once, whatever the network does" with test_tabs {
  play(() => {
    shop = open_shop()
    tab = shop.student("ann", :practiced).open_tab("/")
    tab.click("Lathe 1 at 12:00 pm")
    tab.set_network(each(:lost_request(1), :lost_reply(1), :repeat(5s)))
    tab.click("Reserve")
    wait(45s)
    expect shop.loads() == [0, 0, 0, 0, 0, 0, 1, 1] and not tab.is_visible("Until")
  })
}

test "a sheet that's left open follows the clock" with test_tabs {
  play(() => {
    shop = open_shop()
    ann = shop.student("ann", :practiced)
    wait(24h + 29m)
    tab = ann.open_tab("/")
    tab.click("Lathe 1 at 9:00 am")
    expect tab.is_visible("Until") and not tab.is_disabled("Reserve")
    wait(70s)
    expect tab.is_visible("That time has already passed.") and tab.is_disabled("Reserve")
  })
}

// ## A sheet that's left open

const monday = "Monday, March 1, 2027"
const tuesday = "Tuesday, March 2, 2027"

// It's 10:50 on Monday. Ann has a lathe until the day's only shift ends at 11:00.
fn closing_time() -> (Shop, TestClient) {
  shop = open_shop()
  post_shift(shop.supervisor, march(1), hours(9, 11), 6)
  ann = shop.student("ann", :beginner)
  _ = ann.send(shop.reserve("Lathe 1", hours(9, 11), day: march(1)))
  wait(110m)
  (shop, ann)
}

// An open sheet asks the server every two seconds, which makes a long wait slow.
fn skip_ahead(time: Duration) {
  move_clock(time)
  wait(5s)
}

test "a sign-off outlasts the day's last shift, and only a fresh sheet moves on" with test_tabs {
  set_time_limit(120s)
  play(() => {
    (shop, ann) = closing_time()
    tab = shop.supervisor.open_tab("/")
    tab.click("ann on Lathe 1, 9:00–11:00 am")
    tab.click("Change the lathe rating")
    tab.type("Note for the student (optional)", "Good facing cut.")
    skip_ahead(15m)
    expect tab.value("Note for the student (optional)") == "Good facing cut."
    tab.click("Sign off")
    expect ann.send(Server.students.my_progress()).sign_offs[0].note == "Good facing cut."

    tab.click("Close")
    wait(5s)
    expect_day(tab, monday)
    expect tab.is_visible("Over")
    match each("new tab", "reload", "link", "another screen") {
      "new tab" => return expect_day(shop.supervisor.open_tab("/"), tuesday)
      "reload" => tab.reload()
      "link" => tab.click("Sheet")
      else => {
        tab.click("Your account")
        tab.back()
      }
    }

    expect_day(tab, tuesday)
  })
}

fn expect_day(tab: BrowserTab, day: Str) { expect tab.texts(css("h1")) == [day] }

// What makes a fresh sheet open at another day than this one did.
type Upheaval = closing | midnight | earlier_shift | canceled_shift

test "no sheet changes day under a dialog, and only closing time holds it afterwards"
    with test_tabs {
  set_time_limit(120s)
  play(() => {
    (shop, ann) = closing_time()
    upheaval = each(Upheaval.all)
    is_late = upheaval is :earlier_shift | :canceled_shift
    if is_late { wait(15m) }
    shown = if is_late { tuesday } else { monday }
    (viewer, opener) = each(
      (shop.supervisor, "Post a shift"),
      (shop.supervisor, "The shop is in UTC"),
      (ann, "Reserve Mill 1"),
    )

    shop.supervisor.send(Server.shifts.set_time_zone("Africa/Abidjan"))  // which keeps UTC's time
    tab = viewer.open_tab("/")
    tab.click(opener)
    match upheaval {
      :closing => move_clock(15m)
      :midnight => move_clock(14h)
      :earlier_shift => post_shift(shop.supervisor, march(1), hours(14, 15), 6)
      :canceled_shift => shop.cancel_shift()
    }

    wait(5s)

    // A student's dialog goes with the shift that it was for.
    if upheaval != :canceled_shift or opener != "Reserve Mill 1" {
      expect_day(tab, shown)
      expect tab.count(css("dialog")) == 1
      tab.press("escape")
    }

    wait(5s)
    expect_day(tab, if upheaval is :midnight { tuesday } else { monday })
  })
}

test "a held sheet still follows other people's changes, and moves on at midnight" with test_tabs {
  play(() => {
    (shop, _) = closing_time()
    tab = shop.supervisor.open_tab("/")
    skip_ahead(13h)
    post_shift(shop.supervisor, march(3), hours(9, 10), 6)
    wait(5s)
    expect_day(tab, monday)
    expect tab.is_visible("9:00–10:00 am")
    skip_ahead(15m)
    expect_day(tab, tuesday)
  })
}

test "a chosen day stays, until the sheet is opened afresh" with test_tabs {
  play(() => {
    (shop, _) = closing_time()
    tab = shop.supervisor.open_tab("/")
    skip_ahead(15m)
    tab.click("Next week")
    expect_day(tab, "Monday, March 8, 2027")
    tab.click("Previous week")
    skip_ahead(each(1h, 14h))
    expect_day(tab, monday)
    tab.click("Sheet")
    expect_day(tab, tuesday)
  })
}

// ## The whole page

test "no screen breaks, whatever a student or a supervisor clicks" with test_tabs {
  set_time_limit(120s)
  play(() => {
    (shop, ann) = busy_shop()
    tab = each(ann, shop.supervisor).open_tab("/")
    tab.run_random_steps(60)
  })
}

test "the sheet fits a phone, and opens a long shift near the present" with test_tabs {
  play(() => {
    shop = open_shop()
    post_shift(shop.supervisor, march(1), hours(1, 18), 6)
    tab = shop.student("ann", :beginner).open_tab("/bookings")
    tab.resize(390, 800)
    tab.click("Sheet")
    expect not tab.overflows_horizontally(css("html"))
    expect 0.0 < tab.bounding_box("Lathe 1 at 9:00 am").x < 250.0
  })
}

fn rename_machines(shop: Shop, names: [Text]) {
  for number, machine in ["Lathe 1", "Lathe 2", "Mill 1", "Mill 2"] {
    _ = shop.supervisor.send(shop.renaming(machine, Details { name: names[number], model: "" }))
  }
}

test "machines whose names differ only at the end can be told apart" with test_tabs {
  set_time_limit(120s)
  play(() => {
    (shop, class) = full_shop()
    names: List<Text> = [
      "South Bend toolroom lathe no 1",
      "South Bend toolroom lathe no 2",
      "Bridgeport Mill 1",
      "Bridgeport Mill 2",
    ]
    rename_machines(shop, names)
    (office, tab) = (shop.supervisor.open_tab("/"), class.ed.open_tab("/"))
    for width in [1280, 390, 320] {
      for viewer in [office, tab] {
        viewer.resize(width, 800)
        expect viewer.texts(css(".machine strong")) == names
        expect not viewer.overflows_horizontally(css(".machine strong"))
      }
    }

    tab.click("Bridgeport Mill 2 at 12:00 pm")
    tab.click("Reserve")
    expect bookings_of(class.ed) == ["Bridgeport Mill 2, 12:00–1:00 pm, at 1"]
  })
}

table Glyph | text: Str {
  wide      | "W"
  narrow    | "i"
  space     | " "
  hyphen    | "-"
  hanzi     | "銑"
}

// Each run starts a browser, so this draws all its names in one.
test "any name shows whole beside its own row, whose half hours line up with the chart"
    with test_tabs {
  set_time_limit(120s)
  play(() => {
    shop = open_shop()
    tabs = [shop.supervisor.open_tab("/"), shop.student("ed", :practiced).open_tab("/")]
    var rng = random.new(1)
    for round in 0..6 {
      var names = List.filled_by(4, number => "{number}")
      for edit name in names {
        for _ in 0..rng.below(30) { name.add(Glyph.all[rng.below(Glyph.all.size)].text) }
      }

      if round == 0 {
        names = ["W".repeat(30), "W ".repeat(15), "銑".repeat(30), "i"]
      }

      rename_machines(shop, names)
      for tab in tabs {
        tab.reload()
        for width in [1280, 641, 390, 320] {
          tab.resize(width, 800)
          expect_names_whole(tab)
        }
      }
    }
  })
}

// The sheet has four machines, and eight half hours in which nothing is booked.
fn expect_names_whole(tab: BrowserTab) {
  expect not tab.overflows_horizontally(css("html, .machine strong"))
  (names, cells) =
    (tab.bounding_boxes(css(".machine strong")), tab.bounding_boxes(css(".machine > .cell")))
  loads = tab.bounding_boxes(css(".load"))
  expect names.size == 4 and cells.size == 32
  for index, cell in cells {
    (name, load) = (names[index / 8], loads[index % 8])
    expect name.x >= 0.0 and name.x + name.width <= cell.x
    expect cell.y <= name.y and name.y + name.height <= cell.y + cell.height
    expect (cell.x, cell.width) == (load.x, load.width)
  }
}

test "the sheet's dialogs have room for a long name on a phone" with test_tabs {
  play(() => {
    (shop, class) = full_shop()
    (long, other) = ("W".repeat(30), "M".repeat(30))
    rename_machines(shop, [long, other, "Mill 1", "Mill 2"])
    (office, tab) = (shop.supervisor.open_tab("/"), class.ed.open_tab("/"))
    for viewer in [office, tab] { viewer.resize(320, 800) }
    tab.click("{long} at 9:00 am")
    expect not tab.overflows_horizontally(css("dialog"))
    office.click("ann on {long}, 9:00–11:00 am")
    expect not office.overflows_horizontally(css("dialog"))
    office.click("Move {long} on Tue, Mar 2, 9:00–11:00 am")
    expect not office.overflows_horizontally(css("dialog"))
  })
}

test "the reserving dialog has room for all of Until" with test_tabs {
  play(() => {
    shop = open_shop()
    post_shift(shop.supervisor, march(3), hours(0, 24), 6)
    tab = shop.student("ann", :beginner).open_tab("/?day=2027-03-03")
    tab.resize(each(320, 390, 1280), 800)
    tab.click("Reserve Lathe 1")

    // A select cuts its text off without overflowing. "10:30 am (10 h 30 min)" needs about 185
    // pixels.
    expect tab.bounding_box("Until").width >= 185.0
    expect not tab.overflows_horizontally(css("dialog"))
  })
}
