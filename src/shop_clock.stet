// The shop's clock, which says what's over, and all that its time zone does. If the clock went
// back, a booking that had ended would be upcoming again. So where a zone turns the clock on the
// wall back, this one waits for it.
import calls
import time { Date }
import tzdata
import zone { Zone }
import ../share/shop_time { ShopTime, day_text }
import ./rules { keeps_shift_points_before }
import ./sheet { Sheet }
import ./shifts
import ./state { Entry, State }

// ## Reading the clock

// `held_at` is where the clock stood when the shop last changed its zone.
pub fn time_at(moment: Moment, zone_name: Str, held_at: ShopTime?) -> ShopTime {
  claim if held_at is some(reached) { result >= reached }

  latest = latest_shown(saved_zone(zone_name), moment)
  max(latest, held_at else latest)
}

// Whether the shop's clock, which shows `now`, is ahead of the one on the wall.
pub fn is_waiting(moment: Moment, zone_name: Str, now: ShopTime) -> Bool {
  on_the_wall(saved_zone(zone_name), moment) < now
}

fn saved_zone(name: Str) -> Zone {
  tzdata.load(name) else panic("a time zone is looked up before it's saved")
}

// When daylight saving time ends, the wall shows an hour twice.
fn latest_shown(shop_zone: Zone, moment: Moment) -> ShopTime {
  shown = on_the_wall(shop_zone, moment)
  last_change = shop_zone.previous_change(moment + 1ms) else return shown
  max(shown, on_the_wall(shop_zone, last_change - 1ms))
}

fn on_the_wall(shop_zone: Zone, moment: Moment) -> ShopTime {
  local = shop_zone.to_local(moment)
  ShopTime { day: local.date, slot: 2 * local.time.hour + local.time.minute / 30 }
}

// ## Setting the zone

// A new shop's clock starts in UTC, so it has to be free to go back until the shop is in use.
pub fn set_zone(edit db: State, moment: Moment, name: Str) {
  if tzdata.load(name) is none {
    fail calls.invalid("The server doesn't know that time zone.")
  }

  now = db.shop_time(moment)
  db.clock_held_at = if has_been_used(db, now) { now } else { none }
  db.time_zone = name
  new_time = db.shop_time(moment)
  check_none_is_skipped(db, now, new_time)
  if new_time < now { reopen(edit db, new_time, now) }
  prove db.shop_time(moment) == new_time
}

// Whether any booking has begun. Until one has, the shop is still being set up.
pub fn has_been_used(db: State, now: ShopTime) -> Bool {
  claim result == any day: Date { has_begun(now, day, db.sheet(day)) }

  db.sheets.all().keys().any(day => has_begun(now, day, db.sheet(day)))
}

fn has_begun(now: ShopTime, day: Date, sheet: Sheet) -> Bool {
  any _, booking in sheet.bookings { not now.is_before(day, booking.period) }
}

// The clock has gone back, so the half hours from `from` until `to` are no longer over.
fn reopen(edit db: State, from: ShopTime, to: ShopTime) {
  claim identical(db, State { ..old db, sheets: db.sheets })
  claim if succeeds {
    every day: Date {
      if from.day <= day <= to.day {
        db.sheet(day).is_reopening_of((old db).sheet(day), from.slots_over(day), to.slots_over(day))
      } else {
        identical(db.sheet(day), (old db).sheet(day))
      }
    }
  }

  // The half hours that are still over keep their points.
  claim if succeeds {
    every day: Date {
      keeps_shift_points_before((old db).sheet(day), db.sheet(day), from.slots_over(day))
    }
  }

  days = db.days_from(from.day)
  for done, day in days {
    invariant every other: Date {
      (was, now) = ((old db).sheet(other), db.sheet(other))
      if days[..done].has(other) and other <= to.day {
        now.is_reopening_of(was, from.slots_over(other), to.slots_over(other))
      } else {
        identical(now, was)
      }
    }

    if day > to.day { continue }
    sheet = db.sheet(day).reopened(from.slots_over(day), to.slots_over(day)) catch problem {
      fail calls.invalid(shifts.explain(day, problem))
    }

    db.sheets.put(day, sheet)
  }
}

// The clock can't be turned back again, so a booking that it jumped into would be gone for good.
fn check_none_is_skipped(db: State, from: ShopTime, to: ShopTime) {
  claim succeeds
    == (to <= from or every day: Date {
      every _, booking in db.sheet(day).bookings {
        from.is_after(day, booking.period) or to.is_before(day, booking.period)
      }
    })

  prove every day: Date {
    every id, booking in db.sheet(day).bookings {
      from.is_after(day, booking.period) or db.is_unfinished(Entry { day, id, booking }, from)
    }
  }

  if to <= from { return }
  skipped =
    db.unfinished_bookings(from).first_where(it => not to.is_before(it.day, it.booking.period))
  if skipped is some(Entry { day, booking, .. }) {
    which = "the {booking.period.text()} booking on {day_text(day)}"
    fail calls.invalid(
      "That would put the clock forward into {which}. Wait until it's over, or cancel it first."
    )
  }
}
