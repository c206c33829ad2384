// What the server saves, and how each change to it ends. The rules themselves are in rules.stet.
import time { Date }
import server/members
import server/private_rows { Private }
import server/saved_state
import server/store
import ../share/service { Status }
import ../share/shop_time { Period, ShopTime }
import ../share/skills { Kind, Level }
import ./card { Card, rating_on }
import ./notice_mail
import ./request { Request }
import ./rerating { Rerating }
import ./roles { Role }
import ./rules
import ./sheet { Booking, Sheet }
import ./shop_clock
import ./waiting_list

part state_lookups, state_proofs

// A form shows the message that follows each `where`.
pub type UserName = Text
  where not it.is_blank() and it.char_count() <= 100, "Enter a name of up to 100 characters."

pub type MachineName = Text
  where not it.is_blank() and it.char_count() <= 30, "Enter a name of up to 30 characters."

pub type Caption = Text where it.char_count() <= 80, "Keep this to 80 characters."

pub data Machine { name: MachineName, model: Caption, kind: Kind, status: Status = :in_service }

pub type News = canceled | request_closed | booked(booking_id: Text) | moved(booking_id: Text)

// What a student is told of a booking that they've lost or that has been moved, or of what became
// of a request.
pub data Notice {
  day: Date,
  period: Period,
  machine: Text,
  reason: Text,
  news: News = :canceled,
  is_superseded: Bool = false,  // It gave them a machine, and they've since been moved off that.
}

// A booking's notice has the booking's id. A request's can't, since it hands that on to its
// booking. Each move's has a new id.
pub fn notice_id_for(request_id: Str) -> Text { "{request_id}-request" }

pub type State {
  // By user id. Show these to others, and not email addresses.
  pub names: store.Table<Text, UserName> = store.Table(),
  pub machines: store.Table<Text, Machine> = store.Table(),  // by id
  pub sheets: store.Table<Date, Sheet> = store.Table(),
  pub cards: store.Table<Text, Private<Card>> = store.Table(),     // by student id
  pub notices: store.Table<(Text, Text), Notice> = store.Table(),  // by student and id
  // By day and id, so a day's oldest comes first. One that has lapsed may still be here.
  pub requests: store.Table<(Date, Text), Request> = store.Table(),
  pub time_zone: Text = "UTC",
  pub clock_held_at: ShopTime? = none,  // The shop's clock never shows an earlier time.
}

pub State is store.Tables

pub const database = saved_state.Database<State>.new()

// Users sign in with an email address that they've shown is theirs. Their session is in a cookie.
pub const store_options: saved_state.Options = saved_state.Options {
  members: members.Options {
    token_transport: :cookie,
    names: :confirmed_emails,
    top_role: Role.admin.rank(),  // so that an admin who leaves can be removed by another
  },
}

pub State is saved_state.Stored {
  keeps_members = true
  keeps_jobs = true
  staff_role = Role.supervisor.rank()  // The lowest rank for an export that takes `Staff`.

  // This ends every change, so that no mutation can forget it.
  fn add_to_change(before: State, edit after: State, edit tx: saved_state.Tx) {
    (clock_was, clock) = (before.shop_time(tx.now), after.shop_time(tx.now))
    spec is_supervisor = tx.role >= Role.supervisor.rank()

    // Each mutation is proved to be fair by itself, before the waiting list adds to it.
    proved require rules.adds_only_own(before, after, clock, tx.user_id)
    proved require rules.adds_fairly(before, after, clock)
    proved require rules.edits_fairly(before, after, clock, tx.user_id, is_supervisor)
    proved require rules.moves_fairly(before, after, clock, is_supervisor)
    proved require rules.clears_machines(before, after, clock)
    proved require rules.rerates_fairly(before, after, clock)
    proved require if before.follows_ratings(clock_was) { after.follows_ratings(clock) }
    proved require if before.has_current_shifts(clock_was) { after.has_current_shifts(clock) }
    proved require rules.only_supervisors_tell(before, after, tx.user_id, is_supervisor)
    proved require rules.only_supervisors_remove(before, after, tx.user_id, is_supervisor)
    proved require waiting_list.leaves_little_to_do(before, after, tx, clock_was, clock)

    rules.settle_waiting_list(before, edit after, tx, clock_was, clock)
    notice_mail.add(before, after, edit tx)
  }

  // This runs after every change, whichever mutation, job or sign-up made it. If a rule is broken,
  // nothing is saved. Each is also proved of every mutation.
  fn rules(before: State, after: State, edit tx: saved_state.Tx) {
    // A new table won't compile until it's listed here.
    State {
      names: _,
      machines: _,
      sheets: _,
      cards: _,
      notices: _,
      requests: _,
      time_zone: _,
      clock_held_at: _,
    } = after

    is_supervisor = tx.role >= Role.supervisor.rank()
    (clock_was, clock) = (before.shop_time(tx.now), after.shop_time(tx.now))

    rules.guard_names_and_shop(before, after, edit tx, is_supervisor)
    rules.guard_clock(before, after, edit tx, clock_was, clock)
    rules.guard_machines_and_ratings(before, after, edit tx, is_supervisor)
    rules.guard_notices_and_requests(before, after, edit tx, is_supervisor, max(clock_was, clock))
    rules.guard_bookings(before, after, edit tx, is_supervisor, clock)

    // What the rules about points add up to. Without it, a shift could be within its points on the
    // sheet, and yet have more beginners than the supervisor can watch. This is about what's
    // saved, where `add_to_change` asks it only of the mutation, before the waiting list has run.
    proved require if before.follows_ratings(clock_was) { after.follows_ratings(clock) }
  }
}
