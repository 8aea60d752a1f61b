// The area's branches, and who manages each.
import server/backend { User }
import ../share/trading { Trading }
import ./access
import ./account
import ./state { State }

pub data ListedBranch { key id: Text, name: Text, trading: Trading, managers: List<Text> }

export query list(user: User, db: State) -> List<ListedBranch> {
  access.branches(db, user).map(((id, branch)) => ListedBranch {
    id,
    name: branch.name,
    trading: branch.trading,
    managers: branch.manager_ids.map(manager_id => account.name_of(db, manager_id)),
  })
}
