import test_tabs { css, open_blank_tab }
import server/scenarios { wait }
import ./account { joined, sign_in_by_form, signed_in }
import ./main { play }
import ./test_shop { hours, march, open_shop, post_shift, reasons_given }

with scenarios

test "a supervisor posts a weekly shift, and changes one week of it" with test_tabs {
  play(() => {
    tab = signed_in("admin").open_tab("/shifts")
    expect tab.is_visible("No shifts are coming up.")
    tab.click("Post a shift")
    tab.type("Day", "2027-03-02")
    tab.type("Weeks in a row", "2")
    tab.type("Starts", "9:30 am")
    tab.type("Ends", "9:00 am")
    tab.click("Post")
    expect tab.is_visible("It has to end after it starts.")
    tab.type("Ends", "12:00 pm")
    tab.click("Post")
    expect tab.texts(css("tbody strong")) == ["Tue, Mar 2", "Tue, Mar 9"]

    tab.click("Edit the shift on Tue, Mar 9, 9:30 am–12:00 pm")
    tab.type("Attention points", "4")
    tab.click("Save")
    expect tab.texts(css(".peak")) == ["0 of 6", "0 of 4"]
  })
}

test "if one week of a shift overlaps another shift, none is posted" {
  play(() => {
    sam = signed_in("admin")
    post_shift(sam, march(9), hours(11, 14), 6)
    expect sam.send(Server.shifts.post(march(2), 3, Shift {
      hours: hours(9, 12),
      points: 6,
    })) fails e and e.message == "That overlaps the 11:00 am–2:00 pm shift on Tue, Mar 9."

    expect sam.send(Server.shifts.schedule()).shifts.size == 1
  })
}

test "a shift that's over leaves the list, and can't be posted or changed" {
  play(() => {
    sam = signed_in("admin")
    post_shift(sam, march(1), hours(9, 10), 6)
    listed = copy sam.send(Server.shifts.schedule()).shifts[0]
    wait(1h)
    expect sam.send(Server.shifts.schedule()).shifts.is_empty()

    longer = Edit.of(listed.shift, Shift { hours: hours(9, 12), points: 6 })
    expect sam.send(Server.shifts.update(march(1), listed.id, longer)) fails e
      and e.message == "Those hours are already over."
    expect post_shift(sam, march(1), hours(7, 8), 6) fails e
      and e.message == "Those hours are already over."
  })
}

test "a shift that's under way can't be moved into hours that are over" {
  play(() => {
    shop = open_shop()
    wait(25h)
    expect shop.change_shift(hours(9, 10), 6) fails e
      and e.message == "Those hours are already over."
    shop.change_shift(hours(9, 11), 6)
  })
}

test "a shift that would repeat past the end of the calendar is refused" {
  play(() => {
    last_day = Date { year: 9999, month: 12, day: 31 }
    posting = Server.shifts.post(last_day, 2, Shift { hours: hours(9, 12), points: 6 })
    expect signed_in("admin").send(posting) fails e and e.message == "That's too far ahead."
  })
}

test "a supervisor sets the shop's clock from their device, and is asked first" with test_tabs {
  play(() => {
    sam = signed_in("admin")
    tab = open_blank_tab()
    tab.set_time_zone("Pacific/Honolulu")
    tab.visit("/shifts")
    sign_in_by_form(tab, "admin", "a-password")
    tab.click("The shop is in Pacific/Honolulu")
    tab.click("Keep it")
    expect sam.send(Server.shifts.schedule()).time_zone == "UTC"

    tab.click("The shop is in Pacific/Honolulu")
    tab.click("Set the clock")
    expect sam.send(Server.shifts.schedule()).now
      == ShopTime { day: Date { year: 2027, month: 2, day: 28 }, slot: 46 }
    expect not tab.is_visible("The shop is in Pacific/Honolulu")
    expect sam.send(Server.shifts.set_time_zone("Mars/Olympus")) fails e and e.kind is :invalid
  })
}

test "a student can't post a shift or set the clock" {
  play(() => {
    ann = joined("ann")
    expect post_shift(ann, march(2), hours(9, 12), 6) fails e and e.kind is :forbidden
    expect ann.send(Server.shifts.set_time_zone("Asia/Tokyo")) fails e and e.kind is :forbidden
  })
}

// ## Canceling

test "canceling a shift cancels its bookings, and leaves the day's other shift" with test_tabs {
  play(() => {
    shop = open_shop()
    post_shift(shop.supervisor, march(2), hours(13, 14), 6)
    ann = shop.student("ann", :beginner)
    _ = ann.send(shop.reserve("Mill 1", hours(12, 13)))
    _ = ann.send(shop.reserve("Mill 1", hours(13, 14)))
    expect shop.next_shift().booking_count == 1
    tab = shop.supervisor.open_tab("/")
    tab.click("Cancel the shift on Tue, Mar 2, 9:00 am–1:00 pm")
    expect tab.texts(css(".losses li")) == ["ann: Mill 1 on Tue, Mar 2, 12:00–1:00 pm"]
    tab.type("Reason (optional)", "Snow day")
    tab.click("Cancel the shift")
    expect tab.texts(css(".board h2")) == ["1:00–2:00 pm"] and shop.loads() == [3, 3]
    expect reasons_given(ann) == ["The shift was canceled: Snow day"]
  })
}

test "a shift that's canceled partway keeps what's over, and nothing unseen is canceled"
    with test_tabs {
  play(() => {
    shop = open_shop()
    ann = shop.student("ann", :beginner)
    wait(24h)
    seen = shop.supervisor.send(Server.shifts.closing(march(2), shop.next_shift().id)) else never
    _ = ann.send(shop.reserve("Mill 1", hours(9, 12)))
    expect shop.supervisor.send(Server.shifts.cancel(Seen.of(seen), "")) fails e
      and e.code == "changed_elsewhere"

    wait(70m)
    tab = shop.supervisor.open_tab("/")
    tab.click("Cancel the shift on Tue, Mar 2, 9:00 am–1:00 pm")
    tab.click("Cancel the shift")
    expect tab.texts(css(".board h2")) == ["9:00–10:00 am"]
    expect tab.texts(css(".figure")) == ["3", "3"] and not tab.is_visible("Cancel the shift")
    expect reasons_given(ann) == ["The shift was canceled."]
  })
}
