// The shop's clock, which says what's over. If it went back, a booking that had ended would be
// upcoming again. So where a zone turns the clock on the wall back, this one waits for it.
import tzdata
import zone { Zone }
import ../share/shop_time { ShopTime }

// `held_at` is where the clock stood when the shop last changed its zone.
pub fn time_at(moment: Moment, zone_name: Str, held_at: ShopTime?) -> ShopTime {
  claim if held_at is some(reached) { result >= reached }

  latest = latest_shown(saved_zone(zone_name), moment)
  max(latest, held_at else latest)
}

// Whether the shop's clock, which shows `now`, is ahead of the one on the wall.
pub fn is_waiting(moment: Moment, zone_name: Str, now: ShopTime) -> Bool {
  on_the_wall(saved_zone(zone_name), moment) < now
}

fn saved_zone(name: Str) -> Zone {
  tzdata.load(name) else panic("a time zone is looked up before it's saved")
}

// When daylight saving time ends, the wall shows an hour twice.
fn latest_shown(shop_zone: Zone, moment: Moment) -> ShopTime {
  shown = on_the_wall(shop_zone, moment)
  last_change = shop_zone.previous_change(moment + 1ms) else return shown
  max(shown, on_the_wall(shop_zone, last_change - 1ms))
}

fn on_the_wall(shop_zone: Zone, moment: Moment) -> ShopTime {
  local = shop_zone.to_local(moment)
  ShopTime { day: local.date, slot: 2 * local.time.hour + local.time.minute / 30 }
}
