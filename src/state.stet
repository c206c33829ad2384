// What the server saves, and the rules that every change to it has to follow.
import time { Date }
import server/members
import server/private_rows { Private }
import server/saved_state
import server/store
import ../share/service { Status }
import ../share/shop_time { Period, ShopTime }
import ../share/skills { Kind, Level }
import ./card { Card, rating_on }
import ./notice_mail
import ./request { Request }
import ./rerating { Rerating }
import ./roles { Role }
import ./rules
import ./sheet { Booking, Sheet }
import ./shop_clock
import ./waiting_list

// A form shows the message that follows each `where`.
pub type UserName = Text
  where not it.is_blank() and it.char_count() <= 100, "Enter a name of up to 100 characters."

pub type MachineName = Text
  where not it.is_blank() and it.char_count() <= 30, "Enter a name of up to 30 characters."

pub type Caption = Text where it.char_count() <= 80, "Keep this to 80 characters."

pub data Machine { name: MachineName, model: Caption, kind: Kind, status: Status = :in_service }

pub type News = canceled | request_closed | booked(booking_id: Text) | moved(booking_id: Text)

// What a student is told of a booking that they've lost or that has been moved, or of what became
// of a request.
pub data Notice {
  day: Date,
  period: Period,
  machine: Text,
  reason: Text,
  news: News = :canceled,
  is_superseded: Bool = false,  // It gave them a machine, and they've since been moved off that.
}

// A booking's notice has the booking's id. A request's can't, since it hands that on to its
// booking. Each move's has a new id.
pub fn notice_id_for(request_id: Str) -> Text { "{request_id}-request" }

pub type State {
  // By user id. Show these to others, and not email addresses.
  pub names: store.Table<Text, UserName> = store.Table(),
  pub machines: store.Table<Text, Machine> = store.Table(),  // by id
  pub sheets: store.Table<Date, Sheet> = store.Table(),
  pub cards: store.Table<Text, Private<Card>> = store.Table(),     // by student id
  pub notices: store.Table<(Text, Text), Notice> = store.Table(),  // by student and id
  // By day and id, so a day's oldest comes first. One that has lapsed may still be here.
  pub requests: store.Table<(Date, Text), Request> = store.Table(),
  pub time_zone: Text = "UTC",
  pub clock_held_at: ShopTime? = none,  // The shop's clock never shows an earlier time.
}

pub fn State.sheet(self, day: Date) -> Sheet { @sheets.get(day) else Sheet {} }

pub fn State.machine_name(self, booking: Booking) -> Text {
  @machines.get(booking.machine_id)?.name else booking.kind.label
}

// A booking, with where it's saved.
pub data Entry { day: Date, id: Text, booking: Booking }

pub fn State.booking(self, day: Date, id: Str) -> Booking? { @sheet(day).bookings.get(id) }

// Whether only bookings and notices have changed since `was`, and no notice has gone.
pub spec fn State.has_same_shop(self, was: State) -> Bool {
  identical(self, State { ..was, sheets: @sheets, notices: @notices })
    and (every day: Date { identical(@sheet(day).shifts, was.sheet(day).shifts) })
    and every key: (Text, Text) {
      was.notices.row(key) is none or @notices.row(key) is not none
    }
}

pub spec fn State.rating(self, student_id: Str, kind: Kind) -> Level {
  rating_on(@cards.row(student_id), student_id, kind)
}

// Whether this is the one rating that has changed since `was`.
pub spec fn State.has_new_rating(self, was: State, rerating: Rerating) -> Bool {
  every id: Text {
    every kind: Kind {
      if id == rerating.student_id and kind == rerating.kind {
        @rating(id, kind) != was.rating(id, kind) and @rating(id, kind).points == rerating.points
      } else {
        @rating(id, kind) == was.rating(id, kind)
      }
    }
  }
}

// Whether every booking that isn't over takes the points of its student's present rating. One
// that's under way may take more, since a promotion doesn't reach it.
pub spec fn State.follows_ratings(self, now: ShopTime) -> Bool {
  every day: Date {
    every id: Text {
      if @booking(day, id) is some(booking) and not now.is_after(day, booking.period) {
        @rating(booking.student_id, booking.kind).points is some(points)
          and points <= booking.points
          and (points == booking.points or not now.is_before(day, booking.period))
      }
    }
  }
}

// `State.rules` proves that each change keeps that true. It's true of a new shop, and as time
// passes.
pub proof fn ratings_are_followed_between_changes(db: State, now: ShopTime, later: ShopTime) {
  claim State {}.follows_ratings(now)
  claim if db.follows_ratings(now) and now <= later { db.follows_ratings(later) }
}

// Whether every half hour of a shift that isn't over is as the supervisor last offered it.
pub spec fn State.follows_offers(self, now: ShopTime) -> Bool {
  every day: Date {
    every _, shift in @sheet(day).shifts {
      every slot: Int { slot < now.slots_over(day) or shift.is_as_offered(slot) }
    }
  }
}

// `State.add_to_change` has each mutation keep that true. It's true of a new shop, and as time
// passes.
pub proof fn offers_are_followed_between_changes(db: State, now: ShopTime, later: ShopTime) {
  claim State {}.follows_offers(now)
  claim if db.follows_offers(now) and now <= later { db.follows_offers(later) }
}

// The harm that this is for: students booked for more attention than was last offered, or in a
// shift that was canceled.
pub proof fn nobody_books_withdrawn_attention(db: State, now: ShopTime, day: Date, slot: Int) {
  claim if db.follows_offers(now) and slot >= now.slots_over(day) {
    every _, booking in db.sheet(day).bookings {
      not booking.period.has(slot) or any _, shift in db.sheet(day).shifts {
        shift.hours.has(slot) and not shift.is_canceled and db.sheet(day).load(slot) <= shift.points
      }
    }
  }
}

pub spec fn State.has_told(self, student_id: Text, booking_id: Text) -> Bool {
  @notices.row((student_id, booking_id)) is not none
}

// `returns` spares a proof from showing that the id isn't too long to fit in memory.
pub spec fn State.has_told_of_request(self, student_id: Text, request_id: Text) -> Bool {
  if notice_id_for(request_id) returns id { @notices.row((student_id, id)) is not none }
}

// Whether there's a notice of each booking in `was` that the rating cancels.
pub spec fn State.has_told_of(self, was: State, rerating: Rerating) -> Bool {
  every day: Date {
    every id, booking in was.sheet(day).bookings {
      if rerating.cancels(day, was.sheet(day), booking) { @has_told(booking.student_id, id) }
    }
  }
}

// Returns the days that have a sheet, from `first` on. This filters the keys, since a proof doesn't
// know which dates a walk's `from` takes.
pub fn State.days_from(self, first: Date) -> List<Date> {
  claim every day: Date {
    result.has(day) == (day >= first and @sheets.row(day) is not none)
  }

  claim result.all_distinct(day => day)

  @sheets.all().keys().filter(day => day >= first)
}

// Returns everyone's bookings that are under way or still to come, earliest first.
pub fn State.unfinished_bookings(self, now: ShopTime) -> List<Entry> {
  claim every entry in result { @is_unfinished(entry, now) }
  claim every entry: Entry {
    if @is_unfinished(entry, now) { result.has(entry) }
  }

  var entries = List<Entry>()
  days = @days_from(now.day)
  for done, day in days {
    invariant every entry in entries { @is_unfinished(entry, now) }
    invariant every entry: Entry {
      if @is_unfinished(entry, now) and days[..done].has(entry.day) { entries.has(entry) }
    }

    entries.append(@unfinished_on(day, now))
  }

  entries.sorted_by(entry => (entry.day, entry.booking.period.from))
}

fn State.unfinished_on(self, day: Date, now: ShopTime) -> List<Entry> {
  claim every entry in result { @is_unfinished(entry, now) }
  claim every entry: Entry {
    if @is_unfinished(entry, now) and entry.day == day { result.has(entry) }
  }

  var entries = List<Entry>()
  sheet = @sheet(day)
  for id, booking in sheet.bookings {
    invariant every entry in entries { @is_unfinished(entry, now) }
    invariant every entry: Entry {
      if @is_unfinished(entry, now) and entry.day == day and not _rest.has(entry.id) {
        entries.has(entry)
      }
    }

    if not now.is_after(day, booking.period) { entries.push(Entry { day, id, booking }) }
  }

  entries
}

pub spec fn State.is_unfinished(self, entry: Entry, now: ShopTime) -> Bool {
  @booking(entry.day, entry.id) == entry.booking
    and not now.is_after(entry.day, entry.booking.period)
}

// A request, with where it's saved.
pub data Waiting { day: Date, id: Text, request: Request }

// Returns everyone's requests that haven't lapsed, day by day, and oldest first within each.
pub fn State.waiting(self, now: ShopTime) -> List<Waiting> {
  @requests.all()
    .from(now.day)
    .to_list()
    .map((((day, id), request)) => Waiting { day, id, request })
    .filter(it => now.is_before(it.day, it.request.period))
}

pub fn State.waiting_on(self, day: Date, now: ShopTime) -> List<Waiting> {
  claim every it in result { it.day == day and @requests.row((day, it.id)) == it.request }

  var waiting = List<Waiting>()
  for (_, id) in @requests.keys_in(:under(day)) {
    request = @requests.get((day, id)) else continue
    if now.is_before(day, request.period) { waiting.push(Waiting { day, id, request }) }
  }

  waiting
}

// Whether all that has happened since `was` is that requests have gone, with their students told.
pub spec fn State.has_only_closed_requests(self, was: State) -> Bool {
  identical(self, State { ..was, requests: @requests, notices: @notices })
    and (every key: (Text, Text) {
      was.notices.row(key) is none or @notices.row(key) is not none
    })
    and every key: (Date, Text) {
      @requests.row(key) == was.requests.row(key)
        or (@requests.row(key) is none
          and was.requests.row(key) is some(gone)
          and @has_told(gone.student_id, notice_id_for(key.1)))
    }
}

// Whether no request is waiting that could be booked.
pub spec fn State.keeps_nobody_waiting(self, now: ShopTime) -> Bool {
  every key: (Date, Text) {
    if @requests.row(key) is some(request) { not request.could_be_booked(self, key.0, now) }
  }
}

// `waiting_list.settle` proves that each change keeps that true. It's true of a shop with no
// requests, and as time passes.
pub proof fn nobody_is_kept_waiting_between_changes(db: State, now: ShopTime, later: ShopTime) {
  claim State { ..db, requests: store.Table() }.keeps_nobody_waiting(now)
  claim if db.keeps_nobody_waiting(now) and now <= later { db.keeps_nobody_waiting(later) }
}

pub fn State.shop_time(self, moment: Moment) -> ShopTime {
  shop_clock.time_at(moment, @time_zone, @clock_held_at)
}

// Whether any booking has begun. Until one has, the shop is still being set up.
pub fn State.has_been_used(self, now: ShopTime) -> Bool {
  claim result == any day: Date { has_begun(now, day, @sheet(day)) }

  @sheets.all().keys().any(day => has_begun(now, day, @sheet(day)))
}

fn has_begun(now: ShopTime, day: Date, sheet: Sheet) -> Bool {
  any _, booking in sheet.bookings { not now.is_before(day, booking.period) }
}

pub State is store.Tables

pub const database = saved_state.Database<State>.new()

// Users sign in with an email address that they've shown is theirs. Their session is in a cookie.
pub const store_options: saved_state.Options = saved_state.Options {
  members: members.Options {
    token_transport: :cookie,
    names: :confirmed_emails,
    top_role: Role.admin.rank(),  // so that an admin who leaves can be removed by another
  },
}

pub State is saved_state.Stored {
  keeps_members = true
  keeps_jobs = true
  staff_role = Role.supervisor.rank()  // The lowest rank for an export that takes `Staff`.

  // This ends every change, so that no mutation can forget it.
  fn add_to_change(before: State, edit after: State, edit tx: saved_state.Tx) {
    (clock_was, clock) = (before.shop_time(tx.now), after.shop_time(tx.now))
    spec is_supervisor = tx.role >= Role.supervisor.rank()

    // Each mutation is proved to be fair by itself, before the waiting list adds to it.
    proved require rules.adds_only_own(before, after, clock, tx.user_id)
    proved require rules.adds_fairly(before, after, clock)
    proved require rules.edits_fairly(before, after, clock, tx.user_id, is_supervisor)
    proved require rules.moves_fairly(before, after, clock, is_supervisor)
    proved require rules.clears_machines(before, after, clock)
    proved require rules.rerates_fairly(before, after, clock)
    proved require if before.follows_ratings(clock_was) { after.follows_ratings(clock) }
    proved require if before.follows_offers(clock_was) { after.follows_offers(clock) }
    proved require rules.only_supervisors_tell(before, after, tx.user_id, is_supervisor)
    proved require rules.only_supervisors_remove(before, after, tx.user_id, is_supervisor)
    proved require waiting_list.leaves_little_to_do(before, after, tx, clock_was, clock)

    rules.settle_waiting_list(before, edit after, tx, clock_was, clock)
    notice_mail.add(before, after, edit tx)
  }

  // This runs after every change, whichever mutation, job or sign-up made it. If a rule is broken,
  // nothing is saved. Each is also proved of every mutation.
  fn rules(before: State, after: State, edit tx: saved_state.Tx) {
    // A new table won't compile until it's listed here.
    State {
      names: _,
      machines: _,
      sheets: _,
      cards: _,
      notices: _,
      requests: _,
      time_zone: _,
      clock_held_at: _,
    } = after

    is_supervisor = tx.role >= Role.supervisor.rank()
    (clock_was, clock) = (before.shop_time(tx.now), after.shop_time(tx.now))

    rules.guard_names_and_shop(before, after, edit tx, is_supervisor)
    rules.guard_clock(before, after, edit tx, clock_was, clock)
    rules.guard_machines_and_ratings(before, after, edit tx, is_supervisor)
    rules.guard_notices_and_requests(before, after, edit tx, is_supervisor, max(clock_was, clock))
    rules.guard_bookings(before, after, edit tx, is_supervisor, clock)

    // What the rules about points add up to. Without it, a shift could be within its points on the
    // sheet, and yet have more beginners than the supervisor can watch. This is about what's
    // saved, where `add_to_change` asks it only of the mutation, before the waiting list has run.
    proved require if before.follows_ratings(clock_was) { after.follows_ratings(clock) }
  }
}
