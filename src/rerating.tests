// What a sign-off does to a booking that's under way.
import calls { Seen }
import test_tabs { BrowserTab, css }
import server/scenarios { TestClient, becomes_true, checkpoint, wait }
import ../share/shop_time { Period }
import ../share/skills { Level }
import ./bookings
import ./main { play }
import ./sheet { Shift }
import ./students
import ./test_shop {
  Shop, bookings_of, hours, id_of, march, open_shop, rate, reasons_given, signing_off,
}

with scenarios

// It's 9:10, in a shift of 6 points. Ann is practiced, and has Lathe 1 until 12:00. Bo is a
// beginner, and has Mill 1 until 1:00.
fn morning() -> (Shop, TestClient, TestClient) {
  shop = open_shop(points: 6)
  (ann, bo) = (shop.student("ann", :practiced), shop.student("bo", :beginner))
  _ = ann.send(shop.reserve("Lathe 1", hours(9, 12)))
  _ = bo.send(shop.reserve("Mill 1", hours(9, 13)))
  wait(24h + 10m)
  expect shop.loads() == [4, 4, 4, 4, 4, 4, 3, 3]
  (shop, ann, bo)
}

// Cy is practiced, and takes Mill 2 from 11:30 to 12:30.
fn add_cy(shop: Shop) {
  _ = shop.student("cy", :practiced).send(shop.reserve("Mill 2", Period { from: 23, to: 25 }))
}

// Opens the sign-off, and chooses a rating in it.
fn choose(shop: Shop, student: TestClient, kind: Kind, level: Level) -> BrowserTab {
  office = shop.supervisor.open_tab("/students/{id_of(student)}")
  office.click("Change the {kind.name} rating")
  office.click(level.label)
  office
}

fn warnings(office: BrowserTab) -> List<Text> { office.texts(css("dialog .alert")) }

fn slots_on_lathe(student: TestClient) -> Int {
  student.send(Server.students.my_progress()).skills[Int(Kind.lathe)].slots_worked
}

const anns_will_end =
  "The booking that's under way (Lathe 1, 9:00 am–12:00 pm) will be ended, with a notice."

test "the rest of a booking takes a lowered rating's points, if it fits" with test_tabs {
  play(() => {
    (shop, ann, _) = morning()
    wait(1h)
    office = choose(shop, ann, :lathe, :beginner)
    expect warnings(office) == [
      "The rest of the booking that's under way (Lathe 1, 9:00 am–12:00 pm) will take 3 points instead of 1.",
    ]

    office.click("Sign off")
    expect shop.loads() == [4, 4, 6, 6, 6, 6, 3, 3]
      and bookings_of(ann) == ["Lathe 1, 10:00 am–12:00 pm, at 3"]
    expect reasons_given(ann).is_empty() and slots_on_lathe(ann) == 2
    office.click("Sheet")
    expect office.is_visible("ann on Lathe 1, 9:00–10:00 am")
    expect office.is_visible("ann on Lathe 1, 10:00 am–12:00 pm")
  })
}

test "a booking ends if one half hour can't spare the new points, and its student is told"
    with test_tabs {
  play(() => {
    (shop, ann, _) = morning()
    add_cy(shop)
    expect shop.loads() == [4, 4, 4, 4, 4, 5, 4, 3]
    wait(1h)
    (office, since) = (choose(shop, ann, :lathe, :beginner), checkpoint())
    expect warnings(office) == [anns_will_end]

    office.click("Sign off")
    expect shop.loads() == [4, 4, 3, 3, 3, 4, 4, 3]
    expect bookings_of(ann).is_empty() and slots_on_lathe(ann) == 2
    expect reasons_given(ann)
      == ["You now take 3 points on the lathe, and that shift didn't have enough left."]
    expect becomes_true(2m, () => since.outgoing_calls("MAIL ann@example.com").size == 1)
  })
}

test "a booking is kept if the new points just fill the shift" {
  play(() => {
    (shop, ann, _) = morning()
    add_cy(shop)
    wait(1h)
    rate(shop.supervisor, ann, :lathe, :improving)
    expect shop.loads() == [4, 4, 5, 5, 5, 6, 4, 3] and reasons_given(ann).is_empty()
  })
}

test "a half hour that's over needn't spare the new points" {
  play(() => {
    (shop, ann, _) = morning()
    _ = shop.student("cy", :improving).send(shop.reserve("Mill 2", hours(9, 10)))
    wait(1h)
    rate(shop.supervisor, ann, :lathe, :beginner)
    expect shop.loads() == [6, 6, 6, 6, 6, 6, 3, 3] and reasons_given(ann).is_empty()
  })
}

test "a student whose rating is taken away leaves the machine, and is told" with test_tabs {
  play(() => {
    (shop, ann, _) = morning()
    (delay, first_hour) = each((1h, 4), (0h, 3))
    wait(delay)
    office = choose(shop, ann, :lathe, :unrated)
    expect warnings(office) == [anns_will_end]

    office.click("Sign off")
    expect shop.loads() == [first_hour, first_hour, 3, 3, 3, 3, 3, 3]
      and bookings_of(ann).is_empty()
    expect reasons_given(ann) == ["You're no longer rated on the lathe."]
  })
}

test "another kind, a promotion, or points that it already takes leave a booking alone"
    with test_tabs {
  play(() => {
    (shop, _, bo) = morning()
    wait(1h)
    stays = "The booking that's under way (Mill 1, 9:00 am–1:00 pm) already takes 3 points, and will stay as it is."
    steps: List<(Kind, Level, List<Text>)> = [
      (:lathe, :unrated, []),
      (:mill, :practiced, []),
      (:mill, :improving, [stays]),
    ]
    for (kind, level, said) in steps {
      office = choose(shop, bo, kind, level)
      expect warnings(office) == said
      office.click("Sign off")
      expect office.is_visible("The rating has been changed.")
      expect shop.loads() == [4, 4, 4, 4, 4, 4, 3, 3]
        and bookings_of(bo) == ["Mill 1, 9:00 am–1:00 pm, at 3"]
      expect reasons_given(bo).is_empty()
    }
  })
}

test "a rating that's lowered twice in a half hour leaves the hours before it as they were" {
  play(() => {
    (shop, ann, _) = morning()
    wait(1h)
    rate(shop.supervisor, ann, :lathe, :improving)
    rate(shop.supervisor, ann, :lathe, :beginner)
    expect shop.loads() == [4, 4, 6, 6, 6, 6, 3, 3]
      and bookings_of(ann) == ["Lathe 1, 10:00 am–12:00 pm, at 3"]
    wait(30m)
    rate(shop.supervisor, ann, :lathe, :unrated)
    expect shop.loads() == [4, 4, 6, 3, 3, 3, 3, 3] and slots_on_lathe(ann) == 3
  })
}

test "a sign-off asks again if what it would do has changed, and not just as time passes" {
  play(() => {
    (shop, ann, _) = morning()
    signing = signing_off(shop.supervisor, id_of(ann), :lathe, :beginner)
    cy = shop.student("cy", :practiced)
    in_the_way = cy.send(shop.reserve("Mill 2", hours(11, 12)))
    expect shop.supervisor.send(signing) fails e and e.code == "changed_elsewhere"
    expect bookings_of(ann) == ["Lathe 1, 9:00 am–12:00 pm, at 1"]

    cy.send(Server.bookings.cancel(march(2), in_the_way))
    wait(1h)
    shop.supervisor.send(signing)
    expect bookings_of(ann) == ["Lathe 1, 10:00 am–12:00 pm, at 3"]
  })
}

test "an open sign-off that would now end the booking says so, and takes a second press"
    with test_tabs {
  play(() => {
    (shop, ann, _) = morning()
    office = choose(shop, ann, :lathe, :beginner)
    add_cy(shop)
    wait(5s)
    expect warnings(office) == [anns_will_end]
    office.click("Sign off")
    expect bookings_of(ann) == ["Lathe 1, 9:00 am–12:00 pm, at 1"]
    wait(1s)
    office.click("Sign off")
    expect bookings_of(ann).is_empty()
  })
}

// An earlier release left a lowered student at their old points, so one can be promoted and still
// take too few.
test "a rating raises a booking that's under way at too few points, whichever way it went" {
  booking = Booking {
    student_id: "ann",
    machine_id: "1",
    kind: :lathe,
    period: hours(9, 12),
    points: 1,
  }

  before =
    Sheet {}.with_shift("am", Shift { hours: hours(9, 13), points: 6 }).with_booking("a", booking)
  now = ShopTime { day: march(2), slot: 20 }
  after =
    Rerating { student_id: "ann", kind: :lathe, points: 2, now }.applied(march(2), before, "b")
  expect hours(9, 13).slots().map(slot => after.load(slot)) == [1, 1, 2, 2, 2, 2, 0, 0]
}
