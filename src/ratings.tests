import tasks
import test_tabs { css }
import server/scenarios { wait }
import ./account { joined, signed_in }
import ./main { play }
import ./people { invited }
import ./students
import ./test_shop {
  Class, bookings_of, full_shop, hours, id_of, levels_of, march, open_shop, post_shift, rate,
  reasons_given, signing_off,
}

with scenarios

test "a supervisor signs a student off on one kind, and the student sees it" with test_tabs {
  play(() => {
    (ann, office) = (joined("ann").open_tab("/ratings"), signed_in("admin").open_tab("/students"))
    expect ann.texts(css(".skill-level")) == ["Not rated", "Not rated"]
    office.click("Rate ann on the mill")
    office.click("Improving")
    office.type("Note for the student (optional)", "Good edge finding.")
    office.click("Sign off")
    expect office.texts(css(".rating")) == ["Not rated", "Improving"]

    office.click("ann")
    office.click("Change the mill rating")
    office.click("Sign off")
    ann.reload()
    expect ann.texts(css(".skill-level")) == ["Not rated", "Practiced"]
    expect ann.texts(css(".sign-offs strong")) == ["Mill: Practiced", "Mill: Improving"]
    expect ann.is_visible("Good edge finding.") and ann.is_visible("Takes 1 point of attention")
  })
}

test "a student can't rate anyone, or read another's card" {
  play(() => {
    (ann, bo) = (joined("ann"), joined("bo"))
    student_id = id_of(each(ann, bo))
    change = RatingChange { student_id, kind: :lathe, from: :unrated, to: :practiced, lost: [] }
    expect ann.send(Server.ratings.sign_off(Seen.of(change), "")) fails e and e.kind is :forbidden
    expect ann.send(Server.students.progress(id_of(bo))) fails e and e.kind is :forbidden
    expect levels_of(ann) == [Level.unrated, :unrated]
  })
}

test "a supervisor can't rate themselves or another supervisor" {
  play(() => {
    (admin, (sam, _)) = (signed_in("admin"), invited("sam", :supervisor))
    expect rate(sam, each(sam, admin), :lathe, :practiced) fails e
      and e.message == "Only students are rated."
  })
}

test "a sign-off from a screen that's behind doesn't undo another supervisor's" {
  play(() => {
    (admin, (sam, _), ann) = (signed_in("admin"), invited("sam", :supervisor), joined("ann"))
    signing = signing_off(sam, id_of(ann), :lathe, :beginner)
    rate(admin, ann, :lathe, :practiced)
    expect sam.send(signing) fails e and e.code == "changed_elsewhere"
    expect levels_of(ann) == [Level.practiced, :unrated]
  })
}

test "a sign-off of the rating that a student already has is refused" {
  play(() => {
    (shop, Class { ann, .. }) = full_shop()
    expect rate(shop.supervisor, ann, :lathe, :beginner) fails e
      and e.message == "That's their rating already."
    expect ann.send(Server.students.my_progress()).sign_offs.size == 2
  })
}

// ## What a rating does to bookings

test "a promotion frees points in that student's future bookings on that kind alone" {
  play(() => {
    shop = open_shop(points: 6)
    post_shift(shop.supervisor, march(9), hours(9, 13), 6)
    (ann, bo) = (shop.student("ann", :beginner), shop.student("bo", :beginner))
    _ = ann.send(shop.reserve("Lathe 1", hours(9, 10)))
    _ = ann.send(shop.reserve("Mill 1", hours(10, 11)))
    _ = ann.send(shop.reserve("Lathe 2", hours(11, 12)))
    _ = ann.send(shop.reserve("Lathe 1", hours(9, 10), day: march(9)))
    _ = bo.send(shop.reserve("Lathe 1", hours(11, 12)))
    cy = shop.student("cy", :improving)
    expect cy.send(shop.reserve("Mill 2", hours(11, 12))) fails _

    wait(24h + 10m)  // so that Ann's first booking is under way
    rate(shop.supervisor, ann, :lathe, :practiced)
    expect bookings_of(ann) == [
      "Lathe 1, 9:00–10:00 am, at 3",
      "Mill 1, 10:00–11:00 am, at 3",
      "Lathe 2, 11:00 am–12:00 pm, at 1",
      "Lathe 1, 9:00–10:00 am, at 1",
    ]
    expect bookings_of(bo) == ["Lathe 1, 11:00 am–12:00 pm, at 3"]
    _ = cy.send(shop.reserve("Mill 2", hours(11, 12)))
    expect shop.loads() == [3, 3, 3, 3, 6, 6, 0, 0] and reasons_given(ann).is_empty()
  })
}

test "a supervisor signs someone off from the sheet, and sees the load fall" with test_tabs {
  play(() => {
    shop = open_shop()
    _ = shop.student("ann", :beginner).send(shop.reserve("Mill 1", hours(9, 10)))
    office = shop.supervisor.open_tab("/")
    office.click("ann on Mill 1, 9:00–10:00 am")
    office.click("Change the mill rating")
    expect office.is_visible("1 future mill booking will take 2 points instead of 3.")
    office.click("Sign off")
    expect office.texts(css(".figure")) == ["2", "2", "0", "0", "0", "0", "0", "0"]
  })
}

test "a lower rating keeps the bookings that fit, and names the rest first" with test_tabs {
  play(() => {
    shop = open_shop(points: 4)
    (ann, bo) = (shop.student("ann", :practiced), shop.student("bo", :improving))
    _ = ann.send(shop.reserve("Lathe 1", hours(9, 10)))
    _ = ann.send(shop.reserve("Lathe 1", hours(10, 12)))
    _ = bo.send(shop.reserve("Mill 1", hours(11, 12)))
    office = shop.supervisor.open_tab("/students/{id_of(ann)}")
    office.click("Change the lathe rating")
    office.click("Beginner")
    expect office.is_visible("1 future lathe booking will take 3 points instead of 1.")
    expect office.texts(css(".losses li")) == ["Lathe 1 on Tue, Mar 2, 10:00 am–12:00 pm"]
    office.click("Sign off")
    expect shop.loads() == [3, 3, 0, 0, 2, 2, 0, 0]
    expect reasons_given(ann)
      == ["You now take 3 points on the lathe, and that shift didn't have enough left."]
  })
}

test "taking a rating away cancels that kind's bookings, but none that the supervisor wasn't shown" {
  play(() => {
    shop = open_shop()
    ann = shop.student("ann", :practiced)
    _ = ann.send(shop.reserve("Mill 1", hours(9, 10)))
    signing = signing_off(shop.supervisor, id_of(ann), :lathe, :unrated)
    _ = ann.send(shop.reserve("Lathe 1", hours(10, 11)))
    expect shop.supervisor.send(signing) fails e and e.code == "changed_elsewhere"

    rate(shop.supervisor, ann, :lathe, :unrated)
    expect shop.loads() == [1, 1, 0, 0, 0, 0, 0, 0]
    expect reasons_given(ann) == ["You're no longer rated on the lathe."]
  })
}

test "a lowered rating races with two reservations, and the shift ends up within its points" {
  play(() => {
    shop = open_shop(points: 4)
    (ann, bo) = (shop.student("ann", :practiced), shop.student("bo", :improving))
    signing = signing_off(shop.supervisor, id_of(ann), :lathe, :beginner)
    statuses = simulate(only: [], () => tasks.map_index(3, caller => match caller {
      0 => shop.supervisor.post_call(signing).status()
      1 => ann.post_call(shop.reserve("Lathe 1", hours(9, 10))).status()
      else => bo.post_call(shop.reserve("Mill 1", hours(9, 10))).status()
    }))

    // Either Ann is a beginner and one of them is refused, or both got in first, and the supervisor
    // is asked to look again.
    (anns, bos): (List<Int>, List<Int>) = match statuses.map(status => status < 300) {
      [true, true, false] => ([3], [])
      [true, false, true] => ([], [2])
      [false, true, true] => ([1], [2])
      else => panic("no order of the three calls gives {statuses.map(it => "{it}").join(" ")}")
    }

    expect bookings_of(ann) == anns.map(points => "Lathe 1, 9:00–10:00 am, at {points}")
    expect bookings_of(bo) == bos.map(points => "Mill 1, 9:00–10:00 am, at {points}")
    expect statuses.all(status => status < 500) and reasons_given(ann).is_empty()
  })
}
