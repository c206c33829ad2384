import test_tabs { css }
import server/scenarios { wait }
import ../share/shop_time { Period }
import ../share/skills { Points }
import ./bookings
import ./main { play }
import ./students
import ./test_shop { Shop, bookings_of, hours, march, open_shop, post_shift, rate, restart }
import ./timetable

test "the clock waits through the hour that's repeated when daylight saving time ends" {
  day = Date { year: 2027, month: 11, day: 7 }
  one_am = day.start_of_day() + 5h
  times = List.filled_by(6, step => time_at(one_am + 30m * step, "America/New_York", none))
  expect times == [2, 3, 3, 3, 4, 5].map(slot => ShopTime { day, slot })
}

test "the clock never goes back at any zone's changes in the next ten years" {
  set_time_limit(120s)
  (first, last) = (march(1).start_of_day(), march(1).start_of_day() + 24h * 3653)
  for name in tzdata.names() {
    shop_zone = tzdata.load(name) else never
    var moment = first
    while shop_zone.next_change(moment) is some(change) and change < last {
      around = [change - 1ms] + List.filled_by(12, step => change + 15m * step)
      times = around.map(it => latest_shown(shop_zone, it))
      expect times == times.sorted()
      expect times.last() == on_the_wall(shop_zone, change + 165m)
      moment = change
    }
  }
}

fn time_in(shop: Shop) -> ShopTime { shop.supervisor.send(Server.shifts.schedule()).now }

test "a zone further west doesn't bring back a booking that's over" with scenarios {
  play(() => {
    shop = open_shop()
    (ann, bo) = (shop.student("ann", :beginner), shop.student("bo", :beginner))
    id = ann.send(shop.reserve("Lathe 1", hours(9, 10)))
    wait(25h)
    rate(shop.supervisor, ann, :lathe, :unrated)
    shop.supervisor.send(Server.shifts.set_time_zone("Atlantic/South_Georgia"))  // UTC-2
    restart()

    expect bookings_of(ann).is_empty()
    expect ann.send(Server.bookings.cancel(march(2), id)) fails e
      and e.message == "That booking is already over."
    expect bo.send(shop.reserve("Mill 1", hours(9, 10))) fails e
      and e.message == "That time has already passed."

    wait(2h)
    expect time_in(shop) == ShopTime { day: march(2), slot: 20 }
    wait(30m)
    expect time_in(shop) == ShopTime { day: march(2), slot: 21 }
  })
}

test "the clock can be turned back until the first booking begins" with scenarios {
  play(() => {
    shop = open_shop()
    _ = shop.student("ann", :beginner).send(shop.reserve("Lathe 1", hours(9, 10)))
    (waited, slot) = each((23h + 30m, 13), (24h, 18))
    wait(waited)
    shop.supervisor.send(Server.shifts.set_time_zone("Atlantic/South_Georgia"))
    expect time_in(shop) == ShopTime { day: march(2), slot }
  })
}

test "a zone further east doesn't use up a booking before its time" with scenarios {
  play(() => {
    shop = open_shop()
    ann = shop.student("ann", :beginner)
    _ = ann.send(shop.reserve("Lathe 1", hours(9, 12)))
    wait(23h)
    expect shop.supervisor.send(Server.shifts.set_time_zone("Asia/Tokyo")) fails e
      and e.message.contains("the 9:00 am–12:00 pm booking on Tue, Mar 2")

    progress = ann.send(Server.students.my_progress())
    expect progress.upcoming.size == 1 and progress.skills[0].slots_worked == 0
    expect time_in(shop) == ShopTime { day: march(2), slot: 16 }
  })
}

test "the sheet says so for just as long as the clock waits" with scenarios, test_tabs {
  play(() => {
    shop = open_shop()
    ann = shop.student("ann", :beginner)
    _ = ann.send(shop.reserve("Lathe 1", hours(9, 10)))
    wait(25h)
    shop.supervisor.send(Server.shifts.set_time_zone("Atlantic/South_Georgia"))  // UTC-2
    wait(119m)
    tab = ann.open_tab("/")
    expect tab.texts(css(".clock-waiting")) == [
      "The clocks have gone back. This sheet stays at 10:00 am on Tue, Mar 2 until they catch up.",
    ]
    wait(70s)
    expect tab.count(css(".clock-waiting")) == 0
  })
}

// ## Half hours that come back

// It's 4:00 pm on Monday by the shop's clock, which is still on UTC. That's 11:00 am in New York,
// and 8:00 am in Los Angeles. The supervisor has just posted a shift for today.
fn new_shop(during: Period, points: Points) -> Shop {
  shop = open_shop()
  wait(7h)
  post_shift(shop.supervisor, march(1), during, points)
  shop
}

fn mondays_shifts(shop: Shop) -> List<(Period, List<Points>)> {
  boards = shop.supervisor.send(Server.timetable.of_day(march(1))).boards
  boards.map(it => (it.listed.shift.hours, copy it.listed.limits))
}

test "half hours that are no longer over have their shift's latest points" with scenarios {
  play(() => {
    (first, latest) = each((6, 3), (3, 6))
    shop = new_shop(hours(13, 17), first)
    shop.change_shift(hours(13, 17), latest)
    shop.supervisor.send(Server.shifts.set_time_zone("America/Los_Angeles"))
    expect shop.next_shift().limits == List.filled(8, latest)

    (ann, bo) = (shop.student("ann", :beginner), shop.student("bo", :beginner))
    _ = ann.send(shop.reserve("Lathe 1", hours(13, 15), march(1)))
    second = shop.reserve("Lathe 2", hours(13, 15), march(1))
    if latest == 6 {
      _ = bo.send(second)
    } else {
      expect bo.send(second) fails e and e.message.contains("the supervisor has no points left")
    }
  })
}

test "a shift that was canceled doesn't come back with the clock" with scenarios {
  play(() => {
    shop = new_shop(hours(13, 17), 6)
    shop.cancel_shift()
    restart()
    shop.supervisor.send(Server.shifts.set_time_zone("America/Los_Angeles"))
    expect mondays_shifts(shop).is_empty()

    (ann, reserving) =
      (shop.student("ann", :beginner), shop.reserve("Lathe 1", hours(13, 15), march(1)))
    expect ann.send(reserving) fails e
      and e.message == "A booking has to fit within one of the supervisor's shifts."
    post_shift(shop.supervisor, march(1), hours(13, 17), 6)
    _ = ann.send(reserving)
  })
}

test "half hours that are still over stay as they were, until another zone brings them back"
    with scenarios {
  play(() => {
    shop = new_shop(hours(9, 17), 6)
    is_canceled = each(false, true)
    if is_canceled { shop.cancel_shift() } else { shop.change_shift(hours(9, 17), 3) }
    shop.supervisor.send(Server.shifts.set_time_zone("America/New_York"))
    morning: List<Points> = [6, 6, 6, 6]
    if is_canceled {
      expect mondays_shifts(shop) == [(hours(9, 11), morning)]
    } else {
      expect mondays_shifts(shop) == [(hours(9, 17), morning + List.filled(12, Points(3)))]
    }

    shop.supervisor.send(Server.shifts.set_time_zone("America/Los_Angeles"))
    if is_canceled {
      expect mondays_shifts(shop).is_empty()
    } else {
      expect mondays_shifts(shop) == [(hours(9, 17), List.filled(16, Points(3)))]
    }
  })
}
