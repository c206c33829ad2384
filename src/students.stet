// How each student is getting on. A student sees their own progress, and a supervisor everyone's.
import calls
import time { Date }
import server/backend { Now, Staff, User }
import ../share/shop_time { ShopTime }
import ../share/skills { Kind, Level }
import ./access
import ./account
import ./bookings { ShownBooking }
import ./card { Card, SignOff }
import ./roles
import ./state { State, database }

// `slots_worked` counts the half hours that they booked on this kind, and that are over.
pub data Skill { key kind: Kind, level: Level, slots_worked: Int }

pub data ShownSignOff { kind: Kind, level: Level, supervisor: Text, day: Date, note: Text }

pub data Progress {
  id: Text,
  name: Text,
  skills: List<Skill>,
  sign_offs: List<ShownSignOff>,
  upcoming: List<ShownBooking>,
}

pub data Student { id: Text, name: Text, email: Text, skills: List<Skill> }

export query list(staff: Staff, moment: Now) -> List<Student> {
  db = database.state()
  worked = slots_worked(db, db.shop_time(moment))
  members = database.members().list().items
  students = members.filter(it => roles.with_rank(it.role) is :student and not it.disabled)
  students.map(member => Student {
    id: member.id,
    name: account.name_of(db, member.id),
    email: member.name,
    skills: skills_of(member.id, access.card(db, User.of_staff(staff), member.id), worked),
  })
}

export query progress(staff: Staff, db: State, moment: Now, id: Text) -> Progress {
  if not db.names.has(id) { fail calls.not_found("There's no such student.") }
  progress_of(db, User.of_staff(staff), db.shop_time(moment), id)
}

export query my_progress(user: User, db: State, moment: Now) -> Progress {
  progress_of(db, user, db.shop_time(moment), user.id)
}

fn progress_of(db: State, user: User, now: ShopTime, id: Str) -> Progress {
  card = access.card(db, user, id)
  upcoming = db.unfinished_bookings(now).filter(entry => entry.booking.student_id == id)
  Progress {
    id,
    name: account.name_of(db, id),
    skills: skills_of(id, card, slots_worked(db, now)),
    sign_offs: card.sign_offs.map(sign_off => shown_sign_off(db, sign_off)),
    upcoming: upcoming.filter_map(entry => bookings.shown(db, user, now, entry)),
  }
}

fn shown_sign_off(db: State, sign_off: SignOff) -> ShownSignOff {
  SignOff { kind, level, supervisor_id, day, note } = sign_off
  ShownSignOff { kind, level, supervisor: account.name_of(db, supervisor_id), day, note }
}

fn skills_of(id: Text, card: Card, worked: Map<(Text, Kind), Int>) -> List<Skill> {
  Kind.all.map(kind => Skill {
    kind,
    level: card.level(kind),
    slots_worked: worked.get((id, kind)) else 0,
  })
}

// Adds up the half hours that are over, by student and kind.
fn slots_worked(db: State, now: ShopTime) -> Map<(Text, Kind), Int> {
  var worked = Map<(Text, Kind), Int>()
  for row in db.sheets.all().through(now.day) {
    slots_over = now.slots_over(row.key())
    row.read(sheet => {
      for _, booking in sheet.bookings {
        slots = max(0, min(booking.period.to, slots_over) - booking.period.from)
        worked.get_or_insert((booking.student_id, booking.kind), 0) += slots
      }
    })
  }

  worked
}
