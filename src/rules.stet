// The rules about how what's saved may change. Each is proved of every mutation. `State.rules` also
// checks them after every change, and one that breaks any isn't saved.
import time { Date }
import server/private_rows
import server/saved_state { Tx }
import ../share/shop_time { Period, ShopTime }
import ../share/skills { Kind, Level }
import ./rerating { Rerating }
import ./roles { Role }
import ./sheet { Booking, Sheet }
import ./shop_clock
import ./state { State, notice_id_for }
import ./waiting_list { has_same_decisions, only_grants }

part rule_proofs

pub fn guard_names_and_shop(before: State, after: State, edit tx: Tx, is_supervisor: Bool) {
  kept_names = tx.keeps_rule(
    "only a supervisor can set someone else's name",
    only_own_name(before, after, tx.user_id) or is_supervisor,
  )
  proved require kept_names

  kept_shop = tx.keeps_rule(
    "only a supervisor can change the shop",
    is_supervisor or shop_is_unchanged(before, after),
  )
  proved require kept_shop
}

pub fn guard_clock(before: State, after: State, edit tx: Tx, clock_was: ShopTime, clock: ShopTime) {
  // What's over has to stay over, or the rules about bookings would mean little.
  kept_clock = tx.keeps_rule(
    "the clock is never turned back once a booking has begun",
    clock >= clock_was or not shop_clock.has_been_used(before, clock_was),
  )
  proved require kept_clock

  // A booking that the clock jumped over would be lost as surely as one that was canceled.
  kept_ahead = tx.keeps_rule(
    "the clock is never put forward into a booking",
    clock <= clock_was or skips_no_booking(before, clock_was, clock),
  )
  proved require kept_ahead

  kept_past_points = tx.keeps_rule(
    "a half hour that's over keeps its points",
    past_keeps_shift_points(before, after, clock),
  )
  proved require kept_past_points
}

pub fn guard_machines_and_ratings(before: State, after: State, edit tx: Tx, is_supervisor: Bool) {
  kept_machines =
    tx.keeps_rule("a machine is never removed, and keeps its kind", machines_last(before, after))
  proved require kept_machines

  kept_ratings = tx.keeps_rule(
    "only a supervisor can change a rating, and never their own",
    only_supervisors_rate(before, after, tx.user_id, is_supervisor),
  )
  proved require kept_ratings
}

// A request has lapsed if it has begun by `clock`.
pub fn guard_notices_and_requests(
  before: State,
  after: State,
  edit tx: Tx,
  is_supervisor: Bool,
  clock: ShopTime,
) {
  kept_notices = tx.keeps_rule(
    "only a supervisor or the waiting list leaves a notice, and only its student dismisses it",
    only_own_dismissals(before, after, tx.user_id, is_supervisor),
  )
  proved require kept_notices

  kept_requests = tx.keeps_rule(
    "a student waits only for themselves, and a request is never edited",
    only_own_requests(before, after, tx.user_id),
  )
  proved require kept_requests

  kept_told = tx.keeps_rule(
    "nobody loses a request untold",
    lost_requests_are_told(before, after, clock, tx.user_id),
  )
  proved require kept_told
}

pub fn guard_bookings(
  before: State,
  after: State,
  edit tx: Tx,
  is_supervisor: Bool,
  clock: ShopTime,
) {
  kept_own = tx.keeps_rule(
    "a student books and cancels only for themselves",
    only_own_bookings(before, after, clock, tx.user_id, is_supervisor),
  )
  proved require kept_own

  kept_rated =
    tx.keeps_rule("a booking takes its rating's points", booked_as_rated(before, after, clock))
  proved require kept_rated

  kept_in_service = tx.keeps_rule(
    "nobody is booked on a machine that's out of service",
    machines_work(before, after, clock),
  )
  proved require kept_in_service

  kept_put = tx.keeps_rule("a booking stays put", bookings_stay_put(before, after))
  proved require kept_put

  kept_moves = tx.keeps_rule(
    "only a supervisor moves a booking, to a working machine of its kind, and its student is told",
    moves_are_fair(before, after, clock, is_supervisor),
  )
  proved require kept_moves

  kept_past = tx.keeps_rule("the past is never changed", past_is_fixed(before, after, clock))
  proved require kept_past

  kept_told = tx.keeps_rule(
    "nobody loses a booking untold",
    losses_are_told(before, after, clock, tx.user_id),
  )
  proved require kept_told

  kept_points = tx.keeps_rule(
    "only a rating changes a booking's points",
    only_ratings_reprice(before, after, clock),
  )
  proved require kept_points

  kept_following = tx.keeps_rule(
    "a rating changes just that student's bookings on that kind",
    bookings_follow_ratings(before, after, clock),
  )
  proved require kept_following
}

// ## The shop and its clock

fn only_own_name(before: State, after: State, user_id: Str) -> Bool {
  after.names.all_changes(before.names, (member_id, _, _) => member_id == user_id)
}

fn shop_is_unchanged(before: State, after: State) -> Bool {
  after.machines.all_changes(before.machines, (_, _, _) => false)
    and after.time_zone == before.time_zone
    and after.clock_held_at == before.clock_held_at
    and after.sheets.all_changes(before.sheets, (day, _, _) => {
      after.sheet(day).shifts == before.sheet(day).shifts
    })
}

// Each booking that wasn't over at `from` is still to begin at `to`.
fn skips_no_booking(db: State, from: ShopTime, to: ShopTime) -> Bool {
  db.days_from(from.day).all(day => is_none_skipped(db.sheet(day), day, from, to))
}

fn is_none_skipped(sheet: Sheet, day: Date, from: ShopTime, to: ShopTime) -> Bool {
  sheet.bookings.all((_, it) => from.is_after(day, it.period) or to.is_before(day, it.period))
}

fn past_keeps_shift_points(before: State, after: State, clock: ShopTime) -> Bool {
  after.sheets.all_changes(before.sheets, (day, _, _) => {
    keeps_shift_points_before(before.sheet(day), after.sheet(day), clock.slots_over(day))
  })
}

// Each half hour before `end` that a shift has both before and after has the points that it had.
pub fn keeps_shift_points_before(before: Sheet, after: Sheet, end: Int) -> Bool {
  every id, was in before.shifts {
    if after.shifts.get(id) is some(now) {
      every slot in was.hours.from..min(was.hours.to, end) {
        not now.hours.has(slot) or now.points_at(slot) == was.points_at(slot)
      }
    } else {
      true
    }
  }
}

// Bookings and ratings go by a machine's kind, and old sheets still name it.
fn machines_last(before: State, after: State) -> Bool {
  after.machines.all_changes(before.machines, (_, was, now) => {
    was is none or now?.kind == was?.kind
  })
}

fn only_supervisors_rate(before: State, after: State, user_id: Str, is_supervisor: Bool) -> Bool {
  after.cards.all_changes(before.cards, (student_id, _, _) => {
    is_supervisor and student_id != user_id
  })
}

// ## Notices and requests

fn only_own_dismissals(before: State, after: State, user_id: Text, is_supervisor: Bool) -> Bool {
  claim if tells_fairly(before, after, user_id, is_supervisor) { result }

  after.notices.all_changes(before.notices, ((student_id, id), _, now) => {
    if now is none { return student_id == user_id }
    is_supervisor or is_about_request(before, after, student_id, id)
  })
}

// Whether this is the notice for one of the student's requests that has just left the list.
fn is_about_request(before: State, after: State, student_id: Str, notice_id: Str) -> Bool {
  before.requests.all().keys().any(key => {
    not after.requests.has(key)
      and before.requests.get(key)?.student_id == student_id
      and notice_id_for(key.1) == notice_id
  })
}

fn only_own_requests(before: State, after: State, user_id: Str) -> Bool {
  after.requests.all_changes(before.requests, (_, was, now) => {
    now is none or (was is none and now?.student_id == user_id)
  })
}

fn lost_requests_are_told(before: State, after: State, clock: ShopTime, user_id: Text) -> Bool {
  claim if queues_fairly(before, after, clock, user_id) { result }

  after.requests.all_changes(before.requests, ((day, id), was, now) => {
    (some(lost), none) = (was, now) else return true
    lost.student_id == user_id
      or not clock.is_before(day, lost.period)
      or after.notices.has((lost.student_id, notice_id_for(id)))
  })
}

// ## Bookings

// A student reserves only for themselves, and changes only their own bookings.
fn only_own_bookings(
  before: State,
  after: State,
  clock: ShopTime,
  user_id: Text,
  is_supervisor: Bool,
) -> Bool {
  claim if adds_only_asked(before, after, clock, user_id)
      and edits_only_own(before, after, user_id, is_supervisor) {
    result
  }

  all_changed_bookings(before, after, (day, id, was, now) => match (was, now) {
    (none, some(added)) => added.student_id == user_id
      or is_repriced_rest(before, after, clock, day, added)
      or is_moved_rest(before, clock, day, added)
      or is_granted(before, after, clock, day, id, added)
    (some(previous), _) => is_supervisor or previous.student_id == user_id
    (none, none) => true
  })
}

// Whether a booking that has been added is only the rest of one that was under way, and that a new
// rating has cut in two.
fn is_repriced_rest(
  before: State,
  after: State,
  clock: ShopTime,
  day: Date,
  added: Booking,
) -> Bool {
  is_rerated(before, after, added)
    and before.sheet(day).has_cheaper_whole_of(added, clock.slots_over(day))
}

// Whether a booking that has been added is only the rest of one that was under way on another
// machine. `moves_are_fair` says who may do that.
fn is_moved_rest(before: State, clock: ShopTime, day: Date, added: Booking) -> Bool {
  slot = clock.slots_over(day)
  any _, whole in before.sheet(day).bookings {
    whole.period.from < slot and added.is_move_of(whole, slot)
  }
}

// Whether a booking that has been added is just what its student was waiting for. Their request has
// to leave the list, so that it can't be booked twice, and they have to be told.
fn is_granted(
  before: State,
  after: State,
  clock: ShopTime,
  day: Date,
  id: Text,
  added: Booking,
) -> Bool {
  asked = before.requests.get((day, id)) else return false
  (added.student_id, added.kind, added.period) == (asked.student_id, asked.kind, asked.period)
    and (asked.machine_id is none or asked.machine_id == added.machine_id)
    and clock.is_before(day, added.period)
    and not after.requests.has((day, id))
    and after.notices.has((added.student_id, notice_id_for(id)))
}

// A new booking takes the points of its student's rating on that machine's kind. The rest of one
// that's moved keeps the points that it had.
fn booked_as_rated(before: State, after: State, clock: ShopTime) -> Bool {
  claim if adds_fairly(before, after, clock) { result }

  all_changed_bookings(before, after, (day, _, was, now) => {
    if was is not none { return true }
    added = now else return true
    (is_as_rated(after, added) or is_moved_rest(before, clock, day, added))
      and (after.machines.get(added.machine_id)?.kind == added.kind
        or is_repriced_rest(before, after, clock, day, added))
  })
}

// This can be broken by adding a booking, or by changing a machine.
fn machines_work(before: State, after: State, clock: ShopTime) -> Bool {
  claim if adds_fairly(before, after, clock) and clears_machines(before, after, clock) { result }

  for_new_bookings = all_changed_bookings(before, after, (day, _, was, now) => {
    (none, some(added)) = (was, now) else return true
    works(after, added.machine_id, day) or is_repriced_rest(before, after, clock, day, added)
  })

  for_new_bookings and after.machines.all_changes(before.machines, (id, was, now) => {
    was?.status == now?.status
      or after.days_from(clock.day)
        .all(day => works(after, id, day) or is_idle(after, id, clock, day))
  })
}

// Whether the machine has no booking on that day, apart from those that are over.
fn is_idle(db: State, machine_id: Str, clock: ShopTime, day: Date) -> Bool {
  db.sheet(day).bookings
    .all((_, it) => it.machine_id != machine_id or clock.is_after(day, it.period))
}

fn works(db: State, machine_id: Str, day: Date) -> Bool {
  db.machines.get(machine_id) is some(machine) and machine.status.works_on(day)
}

// A booking is never moved to another time, lengthened or handed on, so it can't slip past the
// rules above. If its machine changes, nothing else does.
fn bookings_stay_put(before: State, after: State) -> Bool {
  claim if keeps_places(before, after) { result }

  all_changed_bookings(before, after, (_, _, was, now) => {
    (some(previous), some(edited)) = (was, now) else return true
    stays_put(previous, edited)
  })
}

fn stays_put(previous: Booking, edited: Booking) -> Bool {
  if edited.machine_id != previous.machine_id {
    return edited == Booking { ..previous, machine_id: edited.machine_id }
  }

  edited == Booking { ..previous, period: edited.period, points: edited.points }
    and edited.period.from == previous.period.from
    and edited.period.to <= previous.period.to
}

fn moves_are_fair(before: State, after: State, clock: ShopTime, is_supervisor: Bool) -> Bool {
  claim if moves_fairly(before, after, clock, is_supervisor) { result }

  all_changed_bookings(before, after, (day, _, was, now) => {
    booking = now else return true
    not is_moved(before, clock, day, was, booking)
      or (is_supervisor
        and after.machines.get(booking.machine_id)?.kind == booking.kind
        and works(after, booking.machine_id, day)
        and has_new_notice(before, after, booking.student_id))
  })
}

fn is_moved(before: State, clock: ShopTime, day: Date, was: Booking?, now: Booking) -> Bool {
  previous = was else return is_moved_rest(before, clock, day, now)
  previous.machine_id != now.machine_id
}

fn has_new_notice(before: State, after: State, student_id: Text) -> Bool {
  claim if is_newly_told(before, after, student_id) { result }

  after.notices.keys_in(:under(student_id)).any(key => not before.notices.has(key))
}

fn past_is_fixed(before: State, after: State, clock: ShopTime) -> Bool {
  claim if adds_fairly(before, after, clock) and keeps_past(before, after, clock) { result }

  all_changed_bookings(before, after, (day, _, was, now) => {
    part_before(was, clock.slots_over(day)) == part_before(now, clock.slots_over(day))
  })
}

fn part_before(booking: Booking?, slot: Int) -> Booking? {
  whole = try booking
  if whole.period.from >= slot { return none }
  Booking { ..whole, period: Period { from: whole.period.from, to: min(whole.period.to, slot) } }
}

// Nothing is lost if a booking is cut at the present, and the rest goes on as another.
fn losses_are_told(before: State, after: State, clock: ShopTime, user_id: Text) -> Bool {
  claim if tells_losses(before, after, clock, user_id) { result }

  all_changed_bookings(before, after, (day, id, was, now) => {
    previous = was else return true
    now?.period == previous.period
      or previous.student_id == user_id
      or after.notices.has((previous.student_id, id))
      or after.sheet(day).has_repriced_rest_of(previous, clock.slots_over(day))
      or after.sheet(day).has_move_of(previous, clock.slots_over(day))
  })
}

// A booking's points change only if its student has just been rated on its kind of machine. Once it
// has begun, they can only rise.
fn only_ratings_reprice(before: State, after: State, clock: ShopTime) -> Bool {
  claim if keeps_booking_points(before, after, clock) { result }

  all_changed_bookings(before, after, (day, _, was, now) => {
    (some(previous), some(edited)) = (was, now) else return true
    may_reprice(before, after, clock, day, previous, edited)
  })
}

fn may_reprice(
  before: State,
  after: State,
  clock: ShopTime,
  day: Date,
  previous: Booking,
  edited: Booking,
) -> Bool {
  edited.points == previous.points
    or ((clock.is_before(day, previous.period) or edited.points > previous.points)
      and is_rerated(before, after, previous)
      and is_as_rated(after, edited))
}

// A change of rating reaches every such booking that's in the future, and one that's under way at
// too few points. It ends only those that would take more than their shift can spare.
fn bookings_follow_ratings(before: State, after: State, clock: ShopTime) -> Bool {
  claim if rerates_fairly(before, after, clock) { result }

  if after.cards.all_changes(before.cards, (_, _, _) => false) { return true }
  before.days_from(clock.day).all(day => day_follows_ratings(before, after, clock, day))
}

fn day_follows_ratings(before: State, after: State, clock: ShopTime, day: Date) -> Bool {
  (sheet, kept, slot) = (before.sheet(day), after.sheet(day), clock.slots_over(day))
  sheet.bookings.all((id, booking) => {
    now = kept.bookings.get(id)
    if clock.is_after(day, booking.period) or not is_rerated(before, after, booking) {
      return now == booking
    }

    is_ended = now == part_before(booking, slot)
    points = level(after, booking.student_id, booking.kind).points else return is_ended
    if points <= booking.points and not clock.is_before(day, booking.period) {
      return now == booking
    }

    if not is_ended { return now == Booking { ..booking, points } }
    points > booking.points
      and (kept.has_repriced_rest_of(booking, slot) or not sheet.can_spare(booking, points, slot))
  })
}

fn is_rerated(before: State, after: State, booking: Booking) -> Bool {
  level(before, booking.student_id, booking.kind) != level(after, booking.student_id, booking.kind)
}

fn is_as_rated(db: State, booking: Booking) -> Bool {
  level(db, booking.student_id, booking.kind).points == booking.points
}

// This reads anyone's card, which main.stet allows only under `State.rules`.
fn level(db: State, student_id: Str, kind: Kind) -> Level {
  claim result == db.rating(student_id, kind)

  stored = db.cards.get(student_id) else return :unrated
  card = stored.read(private_rows.read_as(student_id)) else return :unrated
  card.level(kind)
}

// A rating that has been applied to every sheet, with each loss told, keeps the rules above. Each
// claim has the shape of the test that needs it, without which that proof isn't found in time.
pub proof fn rerating_keeps_rules(before: State, after: State, rerating: Rerating) {
  require after.has_new_rating(before, rerating)
  require every day: Date {
    rerating.is_applied(day, before.sheet(day), after.sheet(day))
  }

  require after.has_notices_for_losses(before, rerating)

  spec clock = rerating.now
  claim every day: Date {
    every id, added in after.sheet(day).bookings {
      before.sheet(day).bookings.has(id) or is_repriced_rest(before, after, clock, day, added)
    }
  }

  claim adds_fairly(before, after, clock)
  claim keeps_places(before, after) and keeps_past(before, after, clock)
  claim keeps_booking_points(before, after, clock)
  claim moves_fairly(before, after, clock, false)
  claim every day: Date {
    every id, was in before.sheet(day).bookings {
      after.sheet(day).bookings.get(id)?.period == was.period
        or after.has_notice(was.student_id, id)
        or after.sheet(day).has_repriced_rest_of(was, clock.slots_over(day))
    }
  }

  claim every day: Date { day_follows_ratings(before, after, clock, day) }
  claim if before.follows_ratings(clock) { after.follows_ratings(clock) }
}

// Tests each booking that was added, edited or removed. `rule` is given its day, its id, and the
// booking as it was and as it is now.
fn all_changed_bookings(
  before: State,
  after: State,
  rule: fn(Date, Text, Booking?, Booking?) -> Bool,
) -> Bool {
  after.sheets.all_changes(before.sheets, (day, _, _) => {
    (was, now) = (before.sheet(day).bookings, after.sheet(day).bookings)
    was.all((id, booking) => now.get(id) == booking or rule(day, id, booking, now.get(id)))
      and now.all((id, booking) => was.has(id) or rule(day, id, none, booking))
  })
}
