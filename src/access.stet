// Who may see and do what. An export that's only for supervisors takes `Staff`, and every other
// test of who the user is goes here.
import calls
import server/backend { User }
import server/private_rows
import ./card { Card }
import ./roles { Role }
import ./state { State }

pub fn is_supervisor(user: User) -> Bool { user.role >= Role.supervisor.rank() }
pub fn is_admin(user: User) -> Bool { user.role >= Role.admin.rank() }

// This is the only way for an export to look inside a training card.
pub fn card(db: State, user: User, student_id: Str) -> Card {
  claim succeeds == (user.id == student_id or user.role >= Role.supervisor.rank())

  if user.id != student_id and not is_supervisor(user) { fail calls.not_found() }
  stored = db.cards.get(student_id) else return Card {}
  stored.read(private_rows.read_as(student_id)) else Card {}
}
