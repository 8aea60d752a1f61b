// The branches that still owe returns.
import server/backend { Now, User }
import ./absence { Absentee }
import ./access
import ./branches
import ./state { State }

pub data LateBranch { absentee: Absentee, managers: List<Text> }
pub data ChaseList { currency: Text = "", branches: List<LateBranch> = [] }

export query list(user: User, db: State, now: Now) -> ChaseList {
  access.check_is_area_manager(user)
  area = db.area else return ChaseList {}
  ranked = absence.ranked(access.ledgers(db, user), area.months_due(now), it => it.is_owed())
  ChaseList { currency: area.currency, branches: ranked.map(it => late_branch(db, user, it)) }
}

fn late_branch(db: State, user: User, absentee: Absentee) -> LateBranch {
  branch = access.branch(db, user, absentee.branch_id)
  LateBranch { absentee, managers: branches.manager_names(db, branch) }
}
