import test_tabs { css }
import time { Date }
import server/scenarios { kill, start, wait }
import ./bookings
import ./main { play }
import ./shifts
import ./students
import ./test_shop { Shop, hours, march, open_shop, rate }

test "the clock waits through the hour that's repeated when daylight saving time ends" {
  day = Date { year: 2027, month: 11, day: 7 }
  one_am = day.start_of_day() + 5h
  times = List.filled_by(6, step => time_at(one_am + 30m * step, "America/New_York", none))
  expect times == [2, 3, 3, 3, 4, 5].map(slot => ShopTime { day, slot })
}

test "the clock never goes back at any zone's changes in the next ten years" {
  set_time_limit(120s)
  (first, last) = (march(1).start_of_day(), march(1).start_of_day() + 24h * 3653)
  for name in tzdata.names() {
    shop_zone = tzdata.load(name) else never
    var moment = first
    while shop_zone.next_change(moment) is some(change) and change < last {
      around = [change - 1ms] + List.filled_by(12, step => change + 15m * step)
      times = around.map(it => latest_shown(shop_zone, it))
      expect times == times.sorted()
      expect times.last() == on_the_wall(shop_zone, change + 165m)
      moment = change
    }
  }
}

fn time_in(shop: Shop) -> ShopTime { shop.supervisor.send(Server.shifts.schedule()).now }

test "a zone further west doesn't bring back a booking that's over" with scenarios {
  play(() => {
    shop = open_shop()
    (ann, bo) = (shop.student("ann", :beginner), shop.student("bo", :beginner))
    id = ann.send(shop.reserve("Lathe 1", hours(9, 10)))
    wait(25h)
    rate(shop.supervisor, ann, :lathe, :unrated)
    shop.supervisor.send(Server.shifts.set_time_zone("Atlantic/South_Georgia"))  // UTC-2
    kill()
    start([])

    expect ann.send(Server.students.my_progress()).upcoming.is_empty()
    expect ann.send(Server.bookings.cancel(march(2), id)) fails e
      and e.message == "That booking is already over."
    expect bo.send(shop.reserve("Mill 1", hours(9, 10))) fails e
      and e.message == "That time has already passed."

    wait(2h)
    expect time_in(shop) == ShopTime { day: march(2), slot: 20 }
    wait(30m)
    expect time_in(shop) == ShopTime { day: march(2), slot: 21 }
  })
}

test "the clock can be turned back until the first booking begins" with scenarios {
  play(() => {
    shop = open_shop()
    _ = shop.student("ann", :beginner).send(shop.reserve("Lathe 1", hours(9, 10)))
    (waited, slot) = each((23h + 30m, 13), (24h, 18))
    wait(waited)
    shop.supervisor.send(Server.shifts.set_time_zone("Atlantic/South_Georgia"))
    expect time_in(shop) == ShopTime { day: march(2), slot }
  })
}

test "a zone further east doesn't use up a booking before its time" with scenarios {
  play(() => {
    shop = open_shop()
    ann = shop.student("ann", :beginner)
    _ = ann.send(shop.reserve("Lathe 1", hours(9, 12)))
    wait(23h)
    expect shop.supervisor.send(Server.shifts.set_time_zone("Asia/Tokyo")) fails e
      and e.message.contains("the 9:00 am–12:00 pm booking on Tue, Mar 2")

    progress = ann.send(Server.students.my_progress())
    expect progress.upcoming.size == 1 and progress.skills[0].slots_worked == 0
    expect time_in(shop) == ShopTime { day: march(2), slot: 16 }
  })
}

test "the sheet says so for just as long as the clock waits" with scenarios, test_tabs {
  play(() => {
    shop = open_shop()
    ann = shop.student("ann", :beginner)
    _ = ann.send(shop.reserve("Lathe 1", hours(9, 10)))
    wait(25h)
    shop.supervisor.send(Server.shifts.set_time_zone("Atlantic/South_Georgia"))  // UTC-2
    wait(119m)
    tab = ann.open_tab("/")
    expect tab.texts(css(".clock-waiting")) == [
      "The clocks have gone back. This sheet stays at 10:00 am on Tue, Mar 2 until they catch up.",
    ]
    wait(70s)
    expect tab.count(css(".clock-waiting")) == 0
  })
}
