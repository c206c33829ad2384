// A supervisor rates a student on one kind of machine, and their bookings follow.
import calls { Seen }
import time { Date }
import server/backend { Now, Staff, Tx, User }
import server/private_rows { Private }
import ../share/shop_time { ShopTime }
import ../share/skills { Kind, Level, points_text }
import ./access
import ./bookings { ShownBooking }
import ./card { Note, SignOff }
import ./ids
import ./notices
import ./rerating { Rerating }
import ./roles
import ./rules
import ./sheet { Booking }
import ./state { Entry, State }

pub type Outcome = left_alone | repriced | ended

// What a lowered or removed rating does to the booking that's under way.
pub data UnderWay { booking: ShownBooking, outcome: Outcome }

// What a supervisor agrees to when they sign. `lost` has the future bookings that would no longer
// fit.
pub data RatingChange {
  student_id: Text,
  kind: Kind,
  from: Level,
  to: Level,
  lost: List<ShownBooking>,
  under_way: UnderWay? = none,
}

// `kept` counts the future bookings that would stay, at the new points.
pub data Preview { change: RatingChange, kept: Int }

export query preview(
  staff: Staff,
  db: State,
  moment: Now,
  student_id: Text,
  kind: Kind,
  level: Level,
) -> Preview {
  preview_of(db, User.of_staff(staff), db.shop_time(moment), student_id, kind, level)
}

fn preview_of(
  db: State,
  user: User,
  now: ShopTime,
  student_id: Str,
  kind: Kind,
  to: Level,
) -> Preview {
  claim if succeeds { result.change.from == db.rating(student_id, kind) }

  rerating = Rerating { student_id, kind, points: to.points, now }
  from = access.card(db, user, student_id).level(kind)
  theirs = db.unfinished_bookings(now).filter(entry => rerating.is_about(entry.booking))
  future = theirs.filter(entry => now.is_before(entry.day, entry.booking.period))
  lost = future
    .filter(entry => outcome_of(db, rerating, entry) is :ended)
    .filter_map(entry => bookings.shown(db, user, now, entry))
  var change = RatingChange { student_id, kind, from, to, lost }
  if theirs.first_where(entry => not now.is_before(entry.day, entry.booking.period)) is some(entry)
      and (Int(to) < Int(from) or rerating.affects(entry.day, entry.booking))
      and bookings.shown(db, user, now, entry) is some(booking) {
    change.under_way = UnderWay { booking, outcome: outcome_of(db, rerating, entry) }
  }

  Preview { change, kept: future.size - lost.size }
}

fn outcome_of(db: State, rerating: Rerating, entry: Entry) -> Outcome {
  Entry { day, booking, .. } = entry
  if not rerating.affects(day, booking) { return :left_alone }
  if rerating.cancels(day, db.sheet(day), booking) { :ended } else { :repriced }
}

export mutation sign_off(
  staff: Staff,
  edit db: State,
  edit tx: Tx,
  seen: Seen<RatingChange>,
  note: Note,
) {
  // The student gets the rating that was asked for, and no other rating changes.
  claim if succeeds {
    every id: Text {
      every kind: Kind {
        is_rated = id == seen.value.student_id and kind == seen.value.kind
        db.rating(id, kind) == if is_rated { seen.value.to } else { (old db).rating(id, kind) }
      }
    }
  }

  claim if succeeds
      and Int(seen.value.to) > Int((old db).rating(seen.value.student_id, seen.value.kind)) {
    is_promotion_fair(old db, db, seen.value, (old db).shop_time((old tx).now))
  }

  claim if succeeds {
    is_watched_as_rated(db, seen.value, (old db).shop_time((old tx).now))
  }

  RatingChange { student_id, kind, to: level, .. } = seen.value
  check_is_student(tx, student_id)
  (user, now) = (User.of_staff(staff), db.shop_time(tx.now))
  change = preview_of(db, user, now, student_id, kind, level).change
  seen.check_unchanged(change)
  if change.from == level { fail calls.invalid("That's their rating already.") }

  sign_off = SignOff { kind, level, supervisor_id: tx.user_id, day: now.day, note }
  sign_card(edit db, user, student_id, sign_off)
  rerating = Rerating { student_id, kind, points: level.points, now }
  rerate(edit db, edit tx, rerating)
  prove db.shop_time(tx.now) == now
  prove every day: Date { rerating.is_applied(day, (old db).sheet(day), db.sheet(day)) }
  proof is_fair_to_student(old db, db, seen.value, rerating)
  proof rules.rerating_keeps_rules(old db, db, rerating)
}

// The brief's rule, in its own words: a promotion frees points in that student's future bookings on
// that kind of machine alone. It relies on each of those having had its old rating's points, and on
// one that's under way not taking fewer than even the new rating does.
spec fn is_promotion_fair(
  before: State,
  after: State,
  change: RatingChange,
  now: ShopTime,
) -> Bool {
  every day: Date {
    every id: Text {
      (was, kept) = (before.booking(day, id), after.booking(day, id))
      if was is some(booking)
          and booking.student_id == change.student_id
          and booking.kind == change.kind
          and now < ShopTime { day, slot: booking.period.from } {
        if before.rating(change.student_id, change.kind).points == booking.points {
          change.to.points is some(points)
            and points < booking.points
            and kept == Booking { ..booking, points }
        }
      } else {
        kept == was or (day == now.day and not is_watched_as_rated(before, change, now))
      }
    }
  }
}

// From the present half hour on, the student holds no machine of that kind without a rating, or at
// fewer points than it takes. This relies on nothing about what was saved before.
spec fn is_watched_as_rated(db: State, change: RatingChange, now: ShopTime) -> Bool {
  every day: Date {
    every id: Text {
      if db.booking(day, id) is some(booking)
          and booking.student_id == change.student_id
          and booking.kind == change.kind
          and now <= ShopTime { day, slot: booking.period.to - 1 } {
        change.to.points is some(points) and points <= booking.points
      }
    }
  }
}

proof fn is_fair_to_student(before: State, after: State, change: RatingChange, rerating: Rerating) {
  require rerating.student_id == change.student_id
    and rerating.kind == change.kind
    and rerating.points == change.to.points
  require every day: Date {
    rerating.is_applied(day, before.sheet(day), after.sheet(day))
  }

  claim is_watched_as_rated(after, change, rerating.now)
  claim if Int(change.to) > Int(before.rating(change.student_id, change.kind)) {
    is_promotion_fair(before, after, change, rerating.now)
  }

  prove every day: Date {
    every id: Text {
      if after.booking(day, id) is some(left)
          and rerating.is_about(left)
          and not rerating.now.is_after(day, left.period) {
        rerating.points is some(points) and points <= left.points
      }
    }
  }

  prove every day: Date {
    every id: Text {
      if after.booking(day, id) is not none and before.booking(day, id) is none {
        day == rerating.now.day and not is_watched_as_rated(before, change, rerating.now)
      }
    }
  } by {
    rerating.adds_only_for_short(day, before.sheet(day), after.sheet(day), id)
  }
}

fn sign_card(edit db: State, user: User, student_id: Text, signed: SignOff) {
  claim identical(db, State { ..old db, cards: db.cards })
  claim if succeeds { db.cards.differs_only_at(old db.cards, student_id) }
  claim if succeeds {
    every kind: Kind {
      db.rating(student_id, kind)
        == if kind == signed.kind { signed.level } else { (old db).rating(student_id, kind) }
    }
  }

  db.cards.put(student_id, Private(student_id, access.card(db, user, student_id).signed(signed)))
}

// Applies a new rating to every day's sheet, and tells the student what it cost them.
fn rerate(edit db: State, edit tx: Tx, rerating: Rerating) {
  claim if succeeds { db.has_same_shop(old db) }
  claim if succeeds {
    every day: Date { rerating.is_applied(day, (old db).sheet(day), db.sheet(day)) }
  }

  claim if succeeds { db.has_notices_for_losses(old db, rerating) }

  lost = lost_to(db, rerating)
  days = db.days_from(rerating.now.day)
  for done, day in days {
    invariant db.has_same_shop(old db)
    invariant every other: Date {
      if days[..done].has(other) {
        rerating.is_applied(other, (old db).sheet(other), db.sheet(other))
      } else {
        identical(db.sheet(other), (old db).sheet(other))
      }
    }

    rerate_day(edit db, edit tx, rerating, day)
  }

  notices.tell(edit db, lost, why_lost(rerating))
}

fn lost_to(db: State, rerating: Rerating) -> List<Entry> {
  claim every day: Date {
    every id, booking in db.sheet(day).bookings {
      if rerating.cancels(day, db.sheet(day), booking) { result.has(Entry { day, id, booking }) }
    }
  }

  db.unfinished_bookings(rerating.now).filter(entry => outcome_of(db, rerating, entry) is :ended)
}

fn rerate_day(edit db: State, edit tx: Tx, rerating: Rerating, day: Date) {
  claim if succeeds {
    db.has_same_shop(old db) and rerating.is_applied(day, (old db).sheet(day), db.sheet(day))
  }

  claim if succeeds {
    every other: Date {
      other == day or identical(db.sheet(other), (old db).sheet(other))
    }
  }

  sheet = db.sheet(day)
  if not sheet.bookings.any((_, booking) => rerating.affects(day, booking)) { return }
  rest_id = ids.unused_in(sheet.bookings, edit tx)
  db.sheets.put(day, rerating.applied(day, sheet, rest_id))
}

fn why_lost(rerating: Rerating) -> Text {
  kind = rerating.kind.name
  points = rerating.points else return notices.unrated_on(rerating.kind)
  "You now take {points_text(points)} on the {kind}, and that shift didn't have enough left."
}

fn check_is_student(tx: Tx, id: Str) {
  member = tx.members.get(id) else fail calls.not_found("There's no such student.")
  if id == tx.user_id or roles.with_rank(member.role) != :student {
    fail calls.invalid("Only students are rated.")
  }
}
