// The words that waiting_list.stet's claims use, and the lemmas that they need.
part of waiting_list

// The list has only taken requests off, told their students, and booked what they asked for.
pub spec fn is_settled(before: State, decided: State, after: State, now: ShopTime) -> Bool {
  has_same_decisions(decided, after)
    and only_grants(before, decided, after, now)
    and only_removes(before, decided, after, now)
    and only_tells(decided, after)
}

pub spec fn only_grants(before: State, decided: State, after: State, now: ShopTime) -> Bool {
  every day: Date {
    every id: Text {
      after.booking(day, id) == decided.booking(day, id)
        or (before.booking(day, id) is none
          and decided.booking(day, id) is none
          and before.requests.row((day, id)) is not none
          and after.requests.row((day, id)) is none
          and decided.requests.row((day, id)) is some(asked)
          and after.booking(day, id) is some(given)
          and is_as_asked(decided, now, day, id, asked, given)
          and after.has_notice(asked.student_id, notice_id_for(id)))
    }
  }
}

spec fn only_removes(before: State, decided: State, after: State, now: ShopTime) -> Bool {
  every key: (Date, Text) {
    after.requests.row(key) == decided.requests.row(key)
      or (after.requests.row(key) is none
        and before.requests.row(key) is not none
        and decided.requests.row(key) is some(gone)
        and (not now.is_before(key.0, gone.period)
          or after.has_notice(gone.student_id, notice_id_for(key.1))))
  }
}

spec fn only_tells(decided: State, after: State) -> Bool {
  every key: (Text, Text) {
    after.notices.row(key) == decided.notices.row(key)
      or (after.notices.row(key) is not none and any asked: (Date, Text) {
        decided.requests.row(asked)?.student_id == key.0
          and after.requests.row(asked) is none
          and notice_id_for(asked.1) == key.1
      })
  }
}

pub spec fn has_same_decisions(decided: State, after: State) -> Bool {
  identical(after, State {
    ..decided,
    sheets: after.sheets,
    notices: after.notices,
    requests: after.requests,
  })
    and every day: Date {
      identical(after.sheet(day).shifts, decided.sheet(day).shifts)
    }
}

pub spec fn is_as_asked(
  db: State,
  now: ShopTime,
  day: Date,
  id: Text,
  asked: Request,
  given: Booking,
) -> Bool {
  asked.is_met_by(id, given)
    and asked.may_use(db, day, given.machine_id)
    and db.rating(asked.student_id, asked.kind).points == given.points
    and now.is_before(day, asked.period)
}

// What the list relies on of every mutation, so that it needn't look at every request.
pub spec fn leaves_little_to_do(
  before: State,
  decided: State,
  tx: Tx,
  clock_was: ShopTime,
  clock: ShopTime,
) -> Bool {
  has_no_new_fit(before, decided, clock)
    and (tx.role >= Role.supervisor.rank()
      or (has_same_setting(before, decided) and clock == clock_was))
}

// Whether the machines and the ratings are as they were.
spec fn has_same_setting(before: State, after: State) -> Bool {
  identical(after.machines, before.machines) and identical(after.cards, before.cards)
}

// A request that already fits is reserved, and never joins the list.
pub spec fn has_no_new_fit(before: State, after: State, clock: ShopTime) -> Bool {
  every key: (Date, Text) {
    if after.requests.row(key) is some(request) {
      before.requests.row(key) == request
        or (before.requests.row(key) is none and not request.could_be_booked(after, key.0, clock))
    }
  }
}

spec fn is_student(members: Members, id: Text) -> Bool {
  members.get(id) is some(member) and not member.disabled and member.role < Role.supervisor.rank()
}

spec fn may_still_be_met(db: State, now: ShopTime, waiting: Waiting) -> Bool {
  Waiting { day, request, .. } = waiting
  now.is_before(day, request.period)
    and db.rating(request.student_id, request.kind) != :unrated
    and (any _, shift in db.sheet(day).shifts { shift.hours.covers(request.period) })
    and if request.machine_id is some(id) {
      db.machines.row(id) is some(machine) and machine.status.works_on(day)
    }
}

spec fn has_all_edits(days: Set<Date>, before: State, decided: State) -> Bool {
  every day: Date {
    days.has(day) or identical(before.sheet(day), decided.sheet(day))
  }
}

// A later request's id sorts after an earlier one's.
spec fn is_in_order(keys: [(Date, Text)]) -> Bool {
  every i in 0..keys.size {
    every j in i + 1..keys.size { keys[i] < keys[j] }
  }
}

// Whether these are all the requests on some days.
spec fn has_whole_days(keys: [(Date, Text)], db: State) -> Bool {
  every key in keys {
    every id: Text {
      keys.has((key.0, id)) == (db.requests.row((key.0, id)) is not none)
    }
  }
}

spec fn have_had_turns(db: State, now: ShopTime, keys: [(Date, Text)]) -> Bool {
  every key in keys {
    if db.requests.row(key) is some(passed) {
      now.is_before(key.0, passed.period) and not passed.could_be_booked(db, key.0, now)
    }
  }
}

proof fn settles_further(before: State, decided: State, turn: State, after: State, now: ShopTime) {
  require is_settled(before, decided, turn, now) and is_settled(before, turn, after, now)
  claim is_settled(before, decided, after, now)
}

spec fn has_no_more_room(was: State, db: State) -> Bool {
  every day: Date { db.sheet(day).is_fuller_than(was.sheet(day)) }
}

proof fn still_waits(was: State, db: State, day: Date, request: Request, now: ShopTime) {
  require every id: Text { db.machines.row(id) == was.machines.row(id) }
  require every kind: Kind {
    db.rating(request.student_id, kind) == was.rating(request.student_id, kind)
  }

  require db.sheet(day).is_fuller_than(was.sheet(day))
  claim if request.could_be_booked(db, day, now) { request.could_be_booked(was, day, now) }
}

proof fn leaves_nobody_waiting(
  before: State,
  decided: State,
  after: State,
  clock_was: ShopTime,
  clock: ShopTime,
  keys: [(Date, Text)],
) {
  require before.keeps_nobody_waiting(clock_was) and has_no_new_fit(before, decided, clock)
  require is_settled(before, decided, after, max(clock_was, clock))
    and has_no_more_room(decided, after)
  require have_had_turns(after, max(clock_was, clock), keys)
  require every key: (Date, Text) {
    before.requests.row(key) is none
      or keys.has(key)
      or (has_same_setting(before, decided)
        and clock == clock_was
        and identical(before.sheet(key.0), decided.sheet(key.0)))
  }

  claim after.keeps_nobody_waiting(clock)

  prove every key: (Date, Text) {
    if after.requests.row(key) is some(request) { not request.could_be_booked(after, key.0, clock) }
  } by {
    if after.requests.row(key) is some(request) {
      still_waits(decided, after, key.0, request, clock)
      if before.requests.row(key) is not none and not keys.has(key) {
        still_waits(before, decided, key.0, request, clock)
      }
    }
  }
}
