// Who may see and do what. Everyone who has been invited shares one board, so most rows are open to
// them all. What's only for clerks is in an export that takes `Staff`.
import calls
import server/backend { User }
import ./place { Place }
import ./roles { Role }
import ./state { State }

pub fn is_clerk(user: User) -> Bool { user.role >= Role.clerk.rank() }

pub fn is_manager(user: User) -> Bool { user.role >= Role.manager.rank() }

pub fn place(db: State, id: Str) -> Place {
  db.places.get(id) else fail calls.not_found("There's no such place.")
}
