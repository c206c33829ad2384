// How each student is getting on. A student sees their own progress, and a supervisor everyone's.
import calls
import time { Date }
import server/backend { Staff, User }
import ../share/skills { Kind, Level }
import ./access
import ./account
import ./roles
import ./state { State, database }

pub data Skill { key kind: Kind, level: Level }

pub data ShownSignOff { kind: Kind, level: Level, supervisor: Text, day: Date, note: Text }

pub data Progress { id: Text, name: Text, skills: List<Skill>, sign_offs: List<ShownSignOff> }

pub data Student { id: Text, name: Text, email: Text, skills: List<Skill> }

export query list(staff: Staff) -> List<Student> {
  db = database.state()
  members = database.members().list().items
  students = members.filter(it => roles.with_rank(it.role) is :student and not it.disabled)
  students.map(member => Student {
    id: member.id,
    name: account.name_of(db, member.id),
    email: member.name,
    skills: skills_of(db, User.of_staff(staff), member.id),
  })
}

export query progress(staff: Staff, db: State, id: Text) -> Progress {
  if not db.names.has(id) { fail calls.not_found("There's no such student.") }
  progress_of(db, User.of_staff(staff), id)
}

export query my_progress(user: User, db: State) -> Progress { progress_of(db, user, user.id) }

fn progress_of(db: State, user: User, id: Str) -> Progress {
  sign_offs = access.card(db, user, id).sign_offs.map(it => ShownSignOff {
    kind: it.kind,
    level: it.level,
    supervisor: account.name_of(db, it.supervisor_id),
    day: it.day,
    note: it.note,
  })

  Progress { id, name: account.name_of(db, id), skills: skills_of(db, user, id), sign_offs }
}

pub fn skills_of(db: State, user: User, id: Str) -> List<Skill> {
  card = access.card(db, user, id)
  Kind.all.map(kind => Skill { kind, level: card.level(kind) })
}
