// Ways to find things in what's saved.
part of state

pub fn State.shop_time(self, moment: Moment) -> ShopTime {
  shop_clock.time_at(moment, @time_zone, @clock_held_at)
}

pub fn State.sheet(self, day: Date) -> Sheet { @sheets.get(day) else Sheet {} }

pub fn State.machine_name(self, booking: Booking) -> Text {
  @machines.get(booking.machine_id)?.name else booking.kind.label
}

// A booking, with where it's saved.
pub data Entry { day: Date, id: Text, booking: Booking }

pub fn State.booking(self, day: Date, id: Str) -> Booking? { @sheet(day).bookings.get(id) }

// Returns the days that have a sheet, from `first` on. This filters the keys, since a proof doesn't
// know which dates a walk's `from` takes.
pub fn State.days_from(self, first: Date) -> List<Date> {
  claim every day: Date {
    result.has(day) == (day >= first and @sheets.row(day) is not none)
  }

  claim result.all_distinct(day => day)

  @sheets.all().keys().filter(day => day >= first)
}

// Returns everyone's bookings that are under way or still to come, earliest first.
pub fn State.unfinished_bookings(self, now: ShopTime) -> List<Entry> {
  claim every entry in result { @is_unfinished(entry, now) }
  claim every entry: Entry {
    if @is_unfinished(entry, now) { result.has(entry) }
  }

  var entries = List<Entry>()
  days = @days_from(now.day)
  for done, day in days {
    invariant every entry in entries { @is_unfinished(entry, now) }
    invariant every entry: Entry {
      if @is_unfinished(entry, now) and days[..done].has(entry.day) { entries.has(entry) }
    }

    entries.append(@unfinished_on(day, now))
  }

  entries.sorted_by(entry => (entry.day, entry.booking.period.from))
}

fn State.unfinished_on(self, day: Date, now: ShopTime) -> List<Entry> {
  claim every entry in result { @is_unfinished(entry, now) }
  claim every entry: Entry {
    if @is_unfinished(entry, now) and entry.day == day { result.has(entry) }
  }

  var entries = List<Entry>()
  sheet = @sheet(day)
  for id, booking in sheet.bookings {
    invariant every entry in entries { @is_unfinished(entry, now) }
    invariant every entry: Entry {
      if @is_unfinished(entry, now) and entry.day == day and not _rest.has(entry.id) {
        entries.has(entry)
      }
    }

    if not now.is_after(day, booking.period) { entries.push(Entry { day, id, booking }) }
  }

  entries
}

// A request, with where it's saved.
pub data Waiting { day: Date, id: Text, request: Request }

// Returns everyone's requests that haven't lapsed, day by day, and oldest first within each.
pub fn State.waiting(self, now: ShopTime) -> List<Waiting> {
  @requests.all()
    .from(now.day)
    .to_list()
    .map((((day, id), request)) => Waiting { day, id, request })
    .filter(it => now.is_before(it.day, it.request.period))
}

pub fn State.waiting_on(self, day: Date, now: ShopTime) -> List<Waiting> {
  claim every it in result { it.day == day and @requests.row((day, it.id)) == it.request }

  var waiting = List<Waiting>()
  for (_, id) in @requests.keys_in(:under(day)) {
    request = @requests.get((day, id)) else continue
    if now.is_before(day, request.period) { waiting.push(Waiting { day, id, request }) }
  }

  waiting
}
