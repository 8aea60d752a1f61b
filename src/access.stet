// Who may see and do what. Queries and mutations get their rows from these functions, and don't
// test the user themselves. What's only for area managers takes `Staff` in place of `User`.
import calls
import server/backend { User }
import ./roles { Role }
import ./state { Branch, State }

pub fn is_area_manager(user: User) -> Bool { user.role >= Role.area_manager.rank() }

fn may_see(user: User, saved: Branch) -> Bool {
  is_area_manager(user) or saved.manager_ids.has(user.id)
}

// The branches that the user may see, each with its id.
pub fn branches(db: State, user: User) -> List<(Text, Branch)> {
  db.branches.all().to_list().filter(((_, saved)) => may_see(user, saved))
}

// Someone else's branch gets the same answer as one that doesn't exist.
pub fn branch(db: State, user: User, id: Str) -> Branch {
  if db.branches.get(id) is some(saved) and may_see(user, saved) { return saved }
  fail calls.not_found("That branch doesn't exist, or isn't one of yours.")
}
