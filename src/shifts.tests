import test_tabs { BrowserTab, css, open_blank_tab }
import server/scenarios { TestClient, wait }
import ./account { joined, sign_in_by_form, signed_in }
import ./main { play }
import ./test_shop {
  Shop, bookings_of, canceling_shift, hours, march, open_shop, post_shift, rate, reasons_given,
  restart,
}

with scenarios

test "a supervisor posts a weekly shift, and changes one week of it" with test_tabs {
  play(() => {
    tab = signed_in("admin").open_tab("/shifts")
    expect tab.is_visible("No shifts are coming up.")
    tab.click("Post a shift")
    tab.type("Day", "2027-03-02")
    tab.type("Weeks in a row", "2")
    tab.type("Starts", "9:30 am")
    tab.type("Ends", "9:00 am")
    tab.click("Post")
    expect tab.is_visible("It has to end after it starts.")
    tab.type("Ends", "12:00 pm")
    tab.click("Post")
    expect tab.texts(css("tbody strong")) == ["Tue, Mar 2", "Tue, Mar 9"]

    tab.click("Edit the shift on Tue, Mar 9, 9:30 am–12:00 pm")
    tab.type("Attention points", "4")
    tab.click("Save")
    expect tab.texts(css(".peak")) == ["0 of 6", "0 of 4"]
  })
}

test "if one week of a shift overlaps another shift, none is posted" {
  play(() => {
    sam = signed_in("admin")
    post_shift(sam, march(9), hours(11, 14), 6)
    expect sam.send(Server.shifts.post(march(2), 3, Shift {
      hours: hours(9, 12),
      points: 6,
    })) fails e and e.message == "That overlaps the 11:00 am–2:00 pm shift on Tue, Mar 9."

    expect sam.send(Server.shifts.schedule()).shifts.size == 1
  })
}

test "a shift that's over leaves the list, and can't be posted or changed" {
  play(() => {
    sam = signed_in("admin")
    post_shift(sam, march(1), hours(9, 10), 6)
    listed = copy sam.send(Server.shifts.schedule()).shifts[0]
    wait(1h)
    expect sam.send(Server.shifts.schedule()).shifts.is_empty()

    longer = Edit.of(listed.shift, Shift { hours: hours(9, 12), points: 6 })
    expect sam.send(Server.shifts.update(march(1), listed.id, longer)) fails e
      and e.message == "Those hours are already over."
    expect post_shift(sam, march(1), hours(7, 8), 6) fails e
      and e.message == "Those hours are already over."
  })
}

test "a shift that's under way can't be moved into hours that are over" {
  play(() => {
    shop = open_shop()
    wait(25h)
    expect shop.change_shift(hours(9, 10), 6) fails e
      and e.message == "Those hours are already over."
    shop.change_shift(hours(9, 11), 6)
  })
}

test "a shift that would repeat past the end of the calendar is refused" {
  play(() => {
    last_day = Date { year: 9999, month: 12, day: 31 }
    posting = Server.shifts.post(last_day, 2, Shift { hours: hours(9, 12), points: 6 })
    expect signed_in("admin").send(posting) fails e and e.message == "That's too far ahead."
  })
}

test "a supervisor sets the shop's clock from their device, and is asked first" with test_tabs {
  play(() => {
    sam = signed_in("admin")
    tab = open_blank_tab()
    tab.set_time_zone("Pacific/Honolulu")
    tab.visit("/shifts")
    sign_in_by_form(tab, "admin", "a-password")
    tab.click("The shop is in Pacific/Honolulu")
    tab.click("Keep it")
    expect sam.send(Server.shifts.schedule()).time_zone == "UTC"

    tab.click("The shop is in Pacific/Honolulu")
    tab.click("Set the clock")
    expect sam.send(Server.shifts.schedule()).now
      == ShopTime { day: Date { year: 2027, month: 2, day: 28 }, slot: 46 }
    expect not tab.is_visible("The shop is in Pacific/Honolulu")
    expect sam.send(Server.shifts.set_time_zone("Mars/Olympus")) fails e and e.kind is :invalid
  })
}

test "a student can't post a shift or set the clock" {
  play(() => {
    ann = joined("ann")
    expect post_shift(ann, march(2), hours(9, 12), 6) fails e and e.kind is :forbidden
    expect ann.send(Server.shifts.set_time_zone("Asia/Tokyo")) fails e and e.kind is :forbidden
  })
}

// ## Changing the points partway

// It's 12:10, in a shift of 12 points from 9:00 to 5:00. Three beginners started at 9:00. Two of
// them finished at 11:00, and Cy has a machine until 2:00. This returns the shop and Cy.
fn after_noon() -> (Shop, TestClient) {
  shop = open_shop()
  shop.change_shift(hours(9, 17), 12)
  for (name, machine) in [("ann", "Lathe 1"), ("bo", "Lathe 2")] {
    _ = shop.student(name, :beginner).send(shop.reserve(machine, hours(9, 11)))
  }

  cy = shop.student("cy", :beginner)
  _ = cy.send(shop.reserve("Mill 1", hours(9, 14)))
  wait(27h + 10m)
  (shop, cy)
}

// What the chart says of the half hour that begins at this hour.
fn gauge(tab: BrowserTab, hour: Int) -> Text? {
  tab.attribute(css(".load:nth-child({2 * (hour - 9) + 2})"), "aria-label")
}

// The points that are written under each half hour's load.
fn limits(tab: BrowserTab) -> Text { tab.texts(css(".limit")).join(" ").replace("of ", "") }

test "points that are lowered at noon apply from then on, and the morning keeps its own"
    with test_tabs {
  play(() => {
    (shop, cy) = after_noon()
    tab = shop.supervisor.open_tab("/")
    tab.click("Edit the shift on Tue, Mar 2, 9:00 am–5:00 pm")
    tab.type("Attention points", "2")
    tab.click("Save")
    expect tab.is_visible("3 points are booked at 12:00 pm, so the shift needs at least that many.")
    tab.type("Attention points", "6")
    tab.click("Save")

    restart()
    tab.reload()
    expect gauge(tab, 9) == "9:00 am: 9 of 12 points booked"
    expect gauge(tab, 12) == "12:00 pm: 3 of 6 points booked"
    expect limits(tab) == "12 12 12 12 12 12 6 6 6 6 6 6 6 6 6 6"
    expect tab.attribute(css(".fullness"), "aria-label") == "40% of the attention is booked"
    expect bookings_of(cy) == ["Mill 1, 9:00 am–2:00 pm, at 3"]
    expect reasons_given(cy).is_empty()
    tab.click("Shifts")
    expect tab.texts(css(".peak")) == ["9 of 12"]
  })
}

test "students can't book the attention that has left" with test_tabs {
  play(() => {
    (shop, _) = after_noon()
    shop.change_shift(hours(9, 17), 6)
    _ = shop.student("di", :beginner).send(shop.reserve("Lathe 1", hours(13, 14)))
    ed = shop.student("ed", :practiced)
    expect ed.send(shop.reserve("Mill 2", Period { from: 26, to: 27 })) fails e
      and e.message
        == "Mill 2 is free, but at 1:00 pm the supervisor has no points left, and you need 1."

    tab = ed.open_tab("/")
    tab.click("Mill 2 at 1:00 pm")
    expect tab.is_visible(
      "There isn't enough supervision at 1:00 pm. You need 1 point, and the supervisor has 0 to spare."
    )
  })
}

test "each part of a shift keeps its points through later changes, up or down" with test_tabs {
  play(() => {
    (shop, _) = after_noon()
    shop.change_shift(hours(9, 17), 20)
    shop.change_shift(hours(9, 17), 15)
    wait(1h)
    shop.change_shift(hours(9, 18), 3)
    wait(1h)
    shop.change_shift(hours(9, 18), 5)
    tab = shop.supervisor.open_tab("/")
    expect limits(tab) == "12 12 12 12 12 12 15 15 3 3 5 5 5 5 5 5 5 5"
    expect tab.texts(css(".full .figure")) == ["3", "3"]

    tab.click("Cancel the shift on Tue, Mar 2, 9:00 am–6:00 pm")
    tab.click("Cancel the shift")
    expect limits(tab) == "12 12 12 12 12 12 15 15 3 3"
  })
}

test "a caller can't choose the points of a shift's earlier half hours, or mark it canceled" {
  play(() => {
    sam = signed_in("admin")
    forged = Shift {
      hours: hours(8, 10),
      points: 6,
      earlier_points: List.filled(48, 99),
      is_canceled: true,
    }

    sam.send(Server.shifts.post(march(1), 1, forged))
    listed = copy sam.send(Server.shifts.schedule()).shifts[0]
    changed = sam.send(Server.shifts.update(march(1), listed.id, Edit.of(listed.shift, Shift {
      ..forged,
      points: 4,
    })))

    expect sam.send(Server.shifts.schedule()).shifts[0].limits == [6, 6, 4, 4]
    expect not listed.shift.is_canceled and not changed.is_canceled
  })
}

test "a lowered rating has to fit the points that are left, and not the morning's" {
  play(() => {
    (shop, _) = after_noon()
    di = shop.student("di", :practiced)
    _ = di.send(shop.reserve("Lathe 1", hours(12, 15)))
    shop.change_shift(hours(9, 17), 5)
    wait(30m)
    rate(shop.supervisor, di, :lathe, :beginner)
    expect shop.loads()[6..12] == [4, 3, 3, 3, 0, 0] and reasons_given(di).size == 1
  })
}

// ## Canceling

test "canceling a shift cancels its bookings, and leaves the day's other shift" with test_tabs {
  play(() => {
    shop = open_shop()
    post_shift(shop.supervisor, march(2), hours(13, 14), 6)
    ann = shop.student("ann", :beginner)
    _ = ann.send(shop.reserve("Mill 1", hours(12, 13)))
    _ = ann.send(shop.reserve("Mill 1", hours(13, 14)))
    expect shop.next_shift().booking_count == 1
    tab = shop.supervisor.open_tab("/")
    tab.click("Cancel the shift on Tue, Mar 2, 9:00 am–1:00 pm")
    expect tab.texts(css(".losses li")) == ["ann: Mill 1 on Tue, Mar 2, 12:00–1:00 pm"]
    tab.type("Reason (optional)", "Snow day")
    tab.click("Cancel the shift")
    expect tab.texts(css(".board h2")) == ["1:00–2:00 pm"] and shop.loads() == [3, 3]
    expect reasons_given(ann) == ["The shift was canceled: Snow day"]
  })
}

test "a shift that's canceled partway keeps what's over, and nothing unseen is canceled"
    with test_tabs {
  play(() => {
    shop = open_shop()
    ann = shop.student("ann", :beginner)
    wait(24h)
    closing = canceling_shift(shop.supervisor, march(2))
    _ = ann.send(shop.reserve("Mill 1", hours(9, 12)))
    expect shop.supervisor.send(closing) fails e and e.code == "changed_elsewhere"

    wait(70m)
    tab = shop.supervisor.open_tab("/")
    tab.click("Cancel the shift on Tue, Mar 2, 9:00 am–1:00 pm")
    tab.click("Cancel the shift")
    expect tab.texts(css(".board h2")) == ["9:00–10:00 am"]
    expect tab.texts(css(".figure")) == ["3", "3"] and not tab.is_visible("Cancel the shift")
    expect reasons_given(ann) == ["The shift was canceled."]
  })
}
