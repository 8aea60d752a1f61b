// Who may see and do what. Queries and mutations get their rows from these functions, and don't
// test the user themselves. What's only for area managers takes `Staff` in place of `User`.
import server/backend { User }
import ./roles { Role }
import ./state { Branch, State }

pub fn is_area_manager(user: User) -> Bool { user.role >= Role.area_manager.rank() }

fn may_see(user: User, saved: Branch) -> Bool {
  is_area_manager(user) or saved.manager_ids.has(user.id)
}

// The branches that the user may see, each with its id.
pub fn branches(db: State, user: User) -> List<(Text, Branch)> {
  db.branches.all().to_list().filter(((_, saved)) => may_see(user, saved))
}
