// The words that claims use about what's saved, and the lemmas that say what stays true between
// changes. None of this is built.
part of state

// ## Bookings

pub spec fn State.is_unfinished(self, entry: Entry, now: ShopTime) -> Bool {
  @booking(entry.day, entry.id) == entry.booking
    and not now.is_after(entry.day, entry.booking.period)
}

// Whether only bookings and notices have changed since `was`, and no notice has gone.
pub spec fn State.has_same_shop(self, was: State) -> Bool {
  identical(self, State { ..was, sheets: @sheets, notices: @notices })
    and (every day: Date { identical(@sheet(day).shifts, was.sheet(day).shifts) })
    and every key: (Text, Text) {
      was.notices.row(key) is none or @notices.row(key) is not none
    }
}

// ## Ratings

pub spec fn State.rating(self, student_id: Str, kind: Kind) -> Level {
  rating_on(@cards.row(student_id), student_id, kind)
}

// Whether this is the one rating that has changed since `was`.
pub spec fn State.has_new_rating(self, was: State, rerating: Rerating) -> Bool {
  every id: Text {
    every kind: Kind {
      if id == rerating.student_id and kind == rerating.kind {
        @rating(id, kind) != was.rating(id, kind) and @rating(id, kind).points == rerating.points
      } else {
        @rating(id, kind) == was.rating(id, kind)
      }
    }
  }
}

// Whether every booking that isn't over takes the points of its student's present rating. One
// that's under way may take more, since a promotion doesn't reach it.
pub spec fn State.follows_ratings(self, now: ShopTime) -> Bool {
  every day: Date {
    every id: Text {
      if @booking(day, id) is some(booking) and not now.is_after(day, booking.period) {
        @rating(booking.student_id, booking.kind).points is some(points)
          and points <= booking.points
          and (points == booking.points or not now.is_before(day, booking.period))
      }
    }
  }
}

// `State.rules` proves that each change keeps that true. It's true of a new shop, and as time
// passes.
pub proof fn ratings_are_followed_between_changes(db: State, now: ShopTime, later: ShopTime) {
  claim State {}.follows_ratings(now)
  claim if db.follows_ratings(now) and now <= later { db.follows_ratings(later) }
}

// ## Shifts

// Whether every half hour of a shift that isn't over has its latest points, and none is in a
// shift that was canceled.
pub spec fn State.has_current_shifts(self, now: ShopTime) -> Bool {
  every day: Date {
    every _, shift in @sheet(day).shifts {
      every slot: Int { slot < now.slots_over(day) or shift.is_current_at(slot) }
    }
  }
}

// `State.add_to_change` has each mutation keep that true. It's true of a new shop, and as time
// passes.
pub proof fn shifts_stay_current_between_changes(db: State, now: ShopTime, later: ShopTime) {
  claim State {}.has_current_shifts(now)
  claim if db.has_current_shifts(now) and now <= later { db.has_current_shifts(later) }
}

// The harm that this is for: students booked for more than the shift's latest points, or in a
// shift that was canceled.
pub proof fn nobody_books_withdrawn_attention(db: State, now: ShopTime, day: Date, slot: Int) {
  claim if db.has_current_shifts(now) and slot >= now.slots_over(day) {
    every _, booking in db.sheet(day).bookings {
      not booking.period.has(slot) or any _, shift in db.sheet(day).shifts {
        shift.hours.has(slot) and not shift.is_canceled and db.sheet(day).load(slot) <= shift.points
      }
    }
  }
}

// ## Notices

pub spec fn State.has_notice(self, student_id: Text, notice_id: Text) -> Bool {
  @notices.row((student_id, notice_id)) is not none
}

// This takes the request's id, and not its notice's. `returns` spares a proof from showing that the
// notice's id isn't too long to fit in memory.
pub spec fn State.has_notice_for_request(self, student_id: Text, request_id: Text) -> Bool {
  if notice_id_for(request_id) returns id { @notices.row((student_id, id)) is not none }
}

// Whether there's a notice of each booking in `was` that the rating cancels.
pub spec fn State.has_notices_for_losses(self, was: State, rerating: Rerating) -> Bool {
  every day: Date {
    every id, booking in was.sheet(day).bookings {
      if rerating.cancels(day, was.sheet(day), booking) { @has_notice(booking.student_id, id) }
    }
  }
}

// ## The waiting list

// Whether all that has happened since `was` is that requests have gone, with their students told.
pub spec fn State.has_only_closed_requests(self, was: State) -> Bool {
  identical(self, State { ..was, requests: @requests, notices: @notices })
    and (every key: (Text, Text) {
      was.notices.row(key) is none or @notices.row(key) is not none
    })
    and every key: (Date, Text) {
      @requests.row(key) == was.requests.row(key)
        or (@requests.row(key) is none
          and was.requests.row(key) is some(gone)
          and @has_notice(gone.student_id, notice_id_for(key.1)))
    }
}

// Whether no request is waiting that could be booked.
pub spec fn State.keeps_nobody_waiting(self, now: ShopTime) -> Bool {
  every key: (Date, Text) {
    if @requests.row(key) is some(request) { not request.could_be_booked(self, key.0, now) }
  }
}

// `waiting_list.settle` proves that each change keeps that true. It's true of a shop with no
// requests, and as time passes.
pub proof fn nobody_is_kept_waiting_between_changes(db: State, now: ShopTime, later: ShopTime) {
  claim State { ..db, requests: store.Table() }.keeps_nobody_waiting(now)
  claim if db.keeps_nobody_waiting(now) and now <= later { db.keeps_nobody_waiting(later) }
}
