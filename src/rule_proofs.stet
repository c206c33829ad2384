// A change has two parts: what its mutation decides, and what the waiting list then does. Each
// mutation is proved to be fair by itself, and this shows once that the list keeps it so.
part of rules

// Has the waiting list do its part. `State.add_to_change` has each mutation prove the conditions.
pub fn settle_waiting_list(
  before: State,
  edit after: State,
  tx: Tx,
  clock_was: ShopTime,
  clock: ShopTime,
) {
  spec is_supervisor = tx.role >= Role.supervisor.rank()
  spec latest = max(clock_was, clock)
  spec decided = old after
  claim has_same_decisions(decided, after)
  claim if adds_only_own(before, decided, clock, tx.user_id)
      and waiting_list.leaves_little_to_do(before, decided, tx, clock_was, clock) {
    adds_only_asked(before, after, clock, tx.user_id)
  }

  claim if adds_fairly(before, decided, clock) { adds_fairly(before, after, clock) }
  claim if edits_fairly(before, decided, clock, tx.user_id, is_supervisor) {
    edits_fairly(before, after, clock, tx.user_id, is_supervisor)
  }

  claim if moves_fairly(before, decided, clock, is_supervisor) {
    moves_fairly(before, after, clock, is_supervisor)
  }

  claim if clears_machines(before, decided, clock) { clears_machines(before, after, clock) }
  claim if rerates_fairly(before, decided, clock) { rerates_fairly(before, after, clock) }
  claim if decided.follows_ratings(clock) { after.follows_ratings(clock) }
  claim if only_supervisors_tell(before, decided, tx.user_id, is_supervisor)
      and only_supervisors_remove(before, decided, tx.user_id, is_supervisor) {
    tells_fairly(before, after, tx.user_id, is_supervisor)
      and queues_fairly(before, after, latest, tx.user_id)
  }

  days = waiting_list.edited_days(before, after)
  waiting_list.settle(before, edit after, tx, clock_was, clock, days)
  proof grants_add_fairly(before, decided, after, clock, latest, tx.user_id)
  proof grants_edit_nothing(before, decided, after, clock, latest, tx.user_id, is_supervisor)
  proof grants_suit_shop(before, decided, after, clock, latest)
  proof grants_move_nothing(before, decided, after, clock, latest, is_supervisor)
}

// ## The rules, said of every row
//
// Each rule's test looks only at the rows that changed, and claims that it passes if these hold.

spec fn adds_only_asked(before: State, after: State, clock: ShopTime, user_id: Text) -> Bool {
  every day: Date {
    every id, added in after.sheet(day).bookings {
      before.sheet(day).bookings.has(id)
        or added.student_id == user_id
        or is_repriced_rest(before, after, clock, day, added)
        or is_moved_rest(before, clock, day, added)
        or was_asked_for(before, after, clock, day, id, added)
    }
  }
}

// This says all that `is_granted` does. A proof can't call that, since the text that it builds
// could be too long.
spec fn was_asked_for(
  before: State,
  after: State,
  clock: ShopTime,
  day: Date,
  id: Text,
  added: Booking,
) -> Bool {
  before.requests.row((day, id)) is some(asked)
    and asked.is_met_by(id, added)
    and (asked.machine_id is none or asked.machine_id == added.machine_id)
    and clock.is_before(day, added.period)
    and after.requests.row((day, id)) is none
    and after.has_notice(added.student_id, notice_id_for(id))
}

pub spec fn adds_fairly(before: State, after: State, clock: ShopTime) -> Bool {
  every day: Date {
    every id, added in after.sheet(day).bookings {
      before.sheet(day).bookings.has(id)
        or ((is_as_rated(after, added) or is_moved_rest(before, clock, day, added))
          and added.period.from >= clock.slots_over(day)
          and (is_repriced_rest(before, after, clock, day, added)
            or (after.machines.row(added.machine_id)?.kind == added.kind
              and works(after, added.machine_id, day))))
    }
  }
}

pub spec fn edits_fairly(
  before: State,
  after: State,
  clock: ShopTime,
  user_id: Text,
  is_supervisor: Bool,
) -> Bool {
  edits_only_own(before, after, user_id, is_supervisor)
    and keeps_places(before, after)
    and keeps_past(before, after, clock)
    and keeps_booking_points(before, after, clock)
    and tells_losses(before, after, clock, user_id)
}

spec fn edits_only_own(before: State, after: State, user_id: Text, is_supervisor: Bool) -> Bool {
  every day: Date {
    every id, was in before.sheet(day).bookings {
      is_supervisor or was.student_id == user_id or after.sheet(day).bookings.get(id) == was
    }
  }
}

spec fn keeps_places(before: State, after: State) -> Bool {
  every day: Date {
    every id, was in before.sheet(day).bookings {
      if after.sheet(day).bookings.get(id) is some(edited) { stays_put(was, edited) }
    }
  }
}

spec fn keeps_past(before: State, after: State, clock: ShopTime) -> Bool {
  every day: Date {
    every id, was in before.sheet(day).bookings {
      part_before(was, clock.slots_over(day))
        == part_before(after.sheet(day).bookings.get(id), clock.slots_over(day))
    }
  }
}

spec fn keeps_booking_points(before: State, after: State, clock: ShopTime) -> Bool {
  every day: Date {
    every id, was in before.sheet(day).bookings {
      if after.sheet(day).bookings.get(id) is some(edited) {
        may_reprice(before, after, clock, day, was, edited)
      }
    }
  }
}

spec fn tells_losses(before: State, after: State, clock: ShopTime, user_id: Text) -> Bool {
  every day: Date {
    every id, was in before.sheet(day).bookings {
      after.sheet(day).bookings.get(id)?.period == was.period
        or was.student_id == user_id
        or after.notices.row((was.student_id, id)) is not none
        or after.sheet(day).has_repriced_rest_of(was, clock.slots_over(day))
        or after.sheet(day).has_move_of(was, clock.slots_over(day))
    }
  }
}

pub spec fn moves_fairly(
  before: State,
  after: State,
  clock: ShopTime,
  is_supervisor: Bool,
) -> Bool {
  every day: Date {
    every id, now in after.sheet(day).bookings {
      if is_moved(before, clock, day, before.booking(day, id), now) {
        is_supervisor
          and after.machines.row(now.machine_id)?.kind == now.kind
          and works(after, now.machine_id, day)
          and is_newly_told(before, after, now.student_id)
      }
    }
  }
}

spec fn is_newly_told(before: State, after: State, student_id: Text) -> Bool {
  any key: (Text, Text) {
    key.0 == student_id and before.notices.row(key) is none and after.notices.row(key) is not none
  }
}

pub spec fn clears_machines(before: State, after: State, clock: ShopTime) -> Bool {
  every id: Text {
    before.machines.row(id)?.status == after.machines.row(id)?.status
      or every day: Date { works(after, id, day) or is_idle(after, id, clock, day) }
  }
}

pub spec fn rerates_fairly(before: State, after: State, clock: ShopTime) -> Bool {
  identical(after.cards, before.cards)
    or every day: Date { day_follows_ratings(before, after, clock, day) }
}

spec fn tells_fairly(before: State, after: State, user_id: Text, is_supervisor: Bool) -> Bool {
  every key: (Text, Text) {
    now = after.notices.row(key)
    now == before.notices.row(key)
      or if now is none {
        key.0 == user_id
      } else {
        is_supervisor or any asked: (Date, Text) {
          before.requests.row(asked)?.student_id == key.0
            and after.requests.row(asked) is none
            and notice_id_for(asked.1) == key.1
        }
      }
  }
}

spec fn queues_fairly(before: State, after: State, clock: ShopTime, user_id: Text) -> Bool {
  every key: (Date, Text) {
    match (before.requests.row(key), after.requests.row(key)) {
      (none, none) => true
      (none, some(added)) => added.student_id == user_id
      (some(was), some(now)) => now == was
      (some(lost), none) => lost.student_id == user_id
        or not clock.is_before(key.0, lost.period)
        or after.has_notice_for_request(lost.student_id, key.1)
    }
  }
}

// ## What a mutation may do by itself, which is less than the list may

// A new booking that had no `first_id` would pass for an earlier release's.
pub spec fn adds_only_own(before: State, decided: State, clock: ShopTime, user_id: Text) -> Bool {
  every day: Date {
    every id, added in decided.sheet(day).bookings {
      before.sheet(day).bookings.has(id)
        or (added.student_id == user_id and added.first_id == id)
        or is_repriced_rest(before, decided, clock, day, added)
        or is_moved_rest(before, clock, day, added)
    }
  }
}

pub spec fn only_supervisors_tell(
  before: State,
  decided: State,
  user_id: Text,
  is_supervisor: Bool,
) -> Bool {
  every key: (Text, Text) {
    now = decided.notices.row(key)
    now == before.notices.row(key) or if now is none { key.0 == user_id } else { is_supervisor }
  }
}

pub spec fn only_supervisors_remove(
  before: State,
  decided: State,
  user_id: Text,
  is_supervisor: Bool,
) -> Bool {
  every key: (Date, Text) {
    match (before.requests.row(key), decided.requests.row(key)) {
      (none, none) => true
      (none, some(added)) => added.student_id == user_id
      (some(was), some(now)) => now == was
      (some(lost), none) => lost.student_id == user_id
        or (is_supervisor and decided.has_notice_for_request(lost.student_id, key.1))
    }
  }
}

// ## Why the list's bookings keep the rules

proof fn grants_add_fairly(
  before: State,
  decided: State,
  after: State,
  clock: ShopTime,
  latest: ShopTime,
  user_id: Text,
) {
  require has_same_decisions(decided, after) and only_grants(before, decided, after, latest)
  require clock <= latest
  claim if adds_fairly(before, decided, clock) { adds_fairly(before, after, clock) }
  claim if adds_only_own(before, decided, clock, user_id)
      and waiting_list.has_no_new_fit(before, decided, clock) {
    adds_only_asked(before, after, clock, user_id)
  }

  prove every id: Text {
    every kind: Kind { level(after, id, kind) == level(decided, id, kind) }
  }

  prove every day: Date {
    every id, added in after.sheet(day).bookings {
      decided.booking(day, id) == added
        or (is_as_rated(after, added)
          and added.period.from >= clock.slots_over(day)
          and after.machines.row(added.machine_id)?.kind == added.kind
          and works(after, added.machine_id, day))
    }
  }
}

proof fn grants_edit_nothing(
  before: State,
  decided: State,
  after: State,
  clock: ShopTime,
  latest: ShopTime,
  user_id: Text,
  is_supervisor: Bool,
) {
  require has_same_decisions(decided, after) and only_grants(before, decided, after, latest)
  require every key: (Text, Text) {
    decided.notices.row(key) is none or after.notices.row(key) is not none
  }

  claim if edits_fairly(before, decided, clock, user_id, is_supervisor) {
    edits_fairly(before, after, clock, user_id, is_supervisor)
  }

  claim if rerates_fairly(before, decided, clock) { rerates_fairly(before, after, clock) }

  prove every id: Text {
    every kind: Kind { level(after, id, kind) == level(decided, id, kind) }
  }

  prove every day: Date {
    every id, _ in before.sheet(day).bookings {
      after.sheet(day).bookings.get(id) == decided.sheet(day).bookings.get(id)
    }
  }

  prove every day: Date {
    every id, kept in decided.sheet(day).bookings { after.sheet(day).bookings.get(id) == kept }
  }

  prove every day: Date {
    every _, was in before.sheet(day).bookings {
      if decided.sheet(day).has_repriced_rest_of(was, clock.slots_over(day)) {
        after.sheet(day).has_repriced_rest_of(was, clock.slots_over(day))
      }
    }
  }
}

proof fn grants_suit_shop(
  before: State,
  decided: State,
  after: State,
  clock: ShopTime,
  latest: ShopTime,
) {
  require has_same_decisions(decided, after) and only_grants(before, decided, after, latest)
  claim if clears_machines(before, decided, clock) { clears_machines(before, after, clock) }
  claim if decided.follows_ratings(clock) { after.follows_ratings(clock) }

  prove every day: Date {
    every id, added in after.sheet(day).bookings {
      decided.booking(day, id) == added or works(after, added.machine_id, day)
    }
  }
}

proof fn grants_move_nothing(
  before: State,
  decided: State,
  after: State,
  clock: ShopTime,
  latest: ShopTime,
  is_supervisor: Bool,
) {
  require has_same_decisions(decided, after) and only_grants(before, decided, after, latest)
  require clock <= latest
  require every key: (Text, Text) {
    decided.notices.row(key) is none or after.notices.row(key) is not none
  }

  claim if moves_fairly(before, decided, clock, is_supervisor) {
    moves_fairly(before, after, clock, is_supervisor)
  }

  // The list only books what hasn't begun, which can't be the rest of anything.
  prove every day: Date {
    every id, added in after.sheet(day).bookings {
      decided.booking(day, id) == added
        or not is_moved(before, clock, day, before.booking(day, id), added)
    }
  }
}
