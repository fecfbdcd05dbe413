// Who may see and do what. Everyone who has been invited shares one board, so most rows are open to
// them all. What's only for clerks is in an export that takes `Staff`.
import server/backend { User }
import ./roles { Role }

pub fn is_clerk(user: User) -> Bool { user.role >= Role.clerk.rank() }

pub fn is_manager(user: User) -> Bool { user.role >= Role.manager.rank() }
