// When a supervisor's decision costs a student a booking or a request, the student is told why.
// They're told too when the waiting list gives them a place, and when their booking is moved.
import time { Date }
import server/backend { Tx, User }
import ../share/headline { Headline }
import ../share/shop_time { Period, ShopTime }
import ../share/skills { Kind }
import ./access
import ./sheet { Booking, Sheet, is_ended }
import ./state { Entry, Notice, State, Waiting, notice_id_for }

// Ends what's left of each of these bookings, and tells its student.
pub fn cancel_and_tell(edit db: State, now: ShopTime, entries: [Entry], reason: Str) {
  proved require every entry in entries { db.is_unfinished(entry, now) }
  claim db.has_same_shop(old db) and are_ended(old db, db, now, entries) and are_told(db, entries)

  for done, entry in entries {
    invariant db.has_same_shop(old db) and are_ended(old db, db, now, entries[..done])

    db.sheets.put(entry.day, db.sheet(entry.day).ending(entry.id, now.slots_over(entry.day)))
  }

  tell(edit db, entries, reason)
}

// These bookings have been ended, and every other is as it was.
spec fn are_ended(before: State, after: State, now: ShopTime, entries: [Entry]) -> Bool {
  every day: Date {
    every id: Text {
      if before.booking(day, id) is some(booking) and entries.has(Entry { day, id, booking }) {
        is_ended(booking, after.booking(day, id), now.slots_over(day))
      } else {
        after.booking(day, id) == before.booking(day, id)
      }
    }
  }
}

spec fn are_told(db: State, entries: [Entry]) -> Bool {
  every entry in entries { db.has_notice(entry.booking.student_id, entry.id) }
}

// Leaves a notice for each of these bookings. `State.add_to_change` sees that they're mailed.
pub fn tell(edit db: State, entries: [Entry], reason: Str) {
  claim db.has_same_shop(old db) and identical(db.sheets, old db.sheets) and are_told(db, entries)

  for done, entry in entries {
    invariant db.has_same_shop(old db) and identical(db.sheets, old db.sheets)
    invariant are_told(db, entries[..done])

    Entry { day, id, booking } = entry
    notice = Notice { day, period: booking.period, machine: db.machine_name(booking), reason }
    db.notices.put((booking.student_id, id), notice)
  }
}

// Takes a request off the list, and tells its student why.
pub fn close_and_tell(edit db: State, waiting: Waiting, reason: Str) {
  Waiting { day, id, request } = waiting
  db.requests.remove((day, id))
  db.notices.put((request.student_id, notice_id_for(id)), Notice {
    day,
    period: request.period,
    machine: request.machine_name(db),
    reason,
    news: :request_closed,
  })
}

// `id` is both the request's and the booking's.
pub fn tell_of_place(edit db: State, day: Date, id: Str, booking: Booking) {
  db.notices.put((booking.student_id, notice_id_for(id)), Notice {
    day,
    period: booking.period,
    machine: db.machine_name(booking),
    reason: "Please cancel it if you can't come.",
    news: :booked(id),
  })
}

// `moved` is the booking on its new machine.
pub fn tell_of_move(edit db: State, notice_id: Text, moved: Entry, reason: Str) {
  Entry { day, id, booking } = moved
  db.notices.insert((booking.student_id, notice_id), Notice {
    day,
    period: booking.period,
    machine: db.machine_name(booking),
    reason,
    news: :moved(id),
  })
}

// Marks each notice that gave the student the machine that they're leaving. This goes by the
// machine and the time, since a booking that was cut in two goes on under another id.
pub fn supersede(edit db: State, day: Date, leaving: Booking) {
  claim identical(db, State { ..old db, notices: db.notices })
  claim every key: (Text, Text) {
    (db.notices.row(key) is none) == ((old db).notices.row(key) is none)
  }

  for (key, notice) in db.notices.all().under(leaving.student_id).to_list() {
    if notice.day == day
        and notice.period.overlaps(leaving.period)
        and given_by(db, notice)?.machine_id == leaving.machine_id {
      db.notices.put(key, Notice { ..notice, is_superseded: true })
    }
  }
}

// Returns what's left on the sheet of the booking that this notice gave its student.
fn given_by(db: State, notice: Notice) -> Booking? {
  match notice.news {
    :booked(id) | :moved(id) => db.booking(notice.day, id)
    :canceled | :request_closed => none
  }
}

// These can cost a student both bookings and requests, and their mail then gives the reason once.
pub const account_disabled = "Your account was disabled."
pub const machine_out = "The machine was taken out of service."

pub fn unrated_on(kind: Kind) -> Text { "You're no longer rated on the {kind.name}." }

// Words what happened, with the supervisor's own reason if they gave one.
pub fn because(what: Str, reason: Str) -> Text {
  if reason.is_blank() { "{what}." } else { "{what}: {reason}" }
}

pub data ShownNotice {
  key id: Text,
  headline: Headline,
  day: Date,
  period: Period,
  machine: Text,
  reason: Text,
}

pub fn shown(db: State, id: Str, notice: Notice) -> ShownNotice {
  Notice { day, period, machine, reason, news, .. } = notice
  headline = headline_of(db, notice)
  since: Str? = match headline {
    :had_place => "It has since been canceled."
    :moved_since => "It has since been moved to another machine."
    else => none
  }

  // A move's reason is still worth reading, but a plea to cancel isn't.
  said: Text = match (since, news) {
    (none, _) => reason
    (some(change), :moved(_)) => "{with_full_stop(reason)} {change}"
    (some(change), _) => change
  }

  ShownNotice { id, headline, day, period, machine, reason: said }
}

// Good news mustn't send someone to the shop for a booking that has since gone, or to a machine
// that's no longer theirs.
fn headline_of(db: State, notice: Notice) -> Headline {
  if notice.news is :canceled { return :canceled }
  if notice.news is :request_closed { return :request_closed }
  given = given_by(db, notice) else return :had_place
  if not is_still_held(db.sheet(notice.day), given, notice) { return :had_place }
  if notice.is_superseded { return :moved_since }
  if notice.news is :booked(_) { :has_place } else { :moved }
}

// Whether the booking still has all the time that the notice gave, even if a new rating or a move
// has cut it in two. The student and the machine are for bookings that have no `first_id`.
fn is_still_held(sheet: Sheet, given: Booking, notice: Notice) -> Bool {
  every slot in notice.period.from..notice.period.to {
    any _, it in sheet.bookings {
      it.period.has(slot)
        and it.first_id == given.first_id
        and it.student_id == given.student_id
        and (it.machine_id == given.machine_id or notice.is_superseded)
    }
  }
}

fn with_full_stop(text: Str) -> Text {
  if [".", "!", "?"].any(stop => text.ends_with(stop)) { text } else { "{text}." }
}

export query mine(user: User, db: State) -> List<ShownNotice> {
  access.own_notices(db, user)
    .map((((_, id), notice)) => shown(db, id, notice))
    .sorted_by(notice => (notice.day, notice.period.from))
}

export mutation dismiss(edit db: State, edit tx: Tx, id: Text) {
  db.notices.remove((tx.user_id, id))
}

// This takes the ids that were shown, so that a notice that has come since then stays.
export mutation dismiss_all(edit db: State, edit tx: Tx, ids: List<Text>) {
  claim every key: (Text, Text) {
    is_dismissed = key.0 == tx.user_id and ids.has(key.1)
    db.notices.row(key) == if is_dismissed { none } else { (old db).notices.row(key) }
  }

  for id in ids { db.notices.remove((tx.user_id, id)) }
}
