// Who may see and do what. An export that's only for supervisors takes `Staff`, and every other
// test of who the user is goes here.
import server/backend { User }
import ./roles { Role }

pub fn is_supervisor(user: User) -> Bool { user.role >= Role.supervisor.rank() }
pub fn is_admin(user: User) -> Bool { user.role >= Role.admin.rank() }
