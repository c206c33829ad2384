// A supervisor rates a student on one kind of machine.
import calls { Seen }
import server/backend { Staff, Tx, User }
import server/private_rows { Private }
import ../share/skills { Kind, Level }
import ./access
import ./card { Note, SignOff }
import ./roles
import ./state { State }

// What a supervisor agrees to when they sign.
pub data RatingChange { student_id: Text, kind: Kind, from: Level, to: Level }

export query preview(
  staff: Staff,
  db: State,
  student_id: Text,
  kind: Kind,
  level: Level,
) -> RatingChange {
  RatingChange {
    student_id,
    kind,
    from: access.card(db, User.of_staff(staff), student_id).level(kind),
    to: level,
  }
}

export mutation sign_off(
  staff: Staff,
  edit db: State,
  edit tx: Tx,
  seen: Seen<RatingChange>,
  note: Note,
) {
  RatingChange { student_id, kind, to: level, .. } = seen.value
  check_is_student(tx, student_id)
  card = access.card(db, User.of_staff(staff), student_id)
  seen.check_unchanged(RatingChange { student_id, kind, from: card.level(kind), to: level })
  if level == card.level(kind) { fail calls.invalid("That's their rating already.") }

  day = db.shop_time(tx.now).day
  signed = card.signed(SignOff { kind, level, supervisor_id: tx.user_id, day, note })
  db.cards.put(student_id, Private(student_id, signed))
}

fn check_is_student(tx: Tx, id: Str) {
  member = tx.members.get(id) else fail calls.not_found("There's no such student.")
  if id == tx.user_id or roles.with_rank(member.role) != :student {
    fail calls.invalid("Only students are rated.")
  }
}
