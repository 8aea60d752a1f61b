// Proves that what a branch manager is shown doesn't depend on another branch's returns. Nothing
// calls this code. Add a function for each export that a branch manager may use on a branch.
import calls { Edit }
import time { YearMonth }
import server/backend { Now, User }
import ./branches
import ./overview
import ./returns
import ./roles { Role }
import ./sales_return { Entry }
import ./state { State }

// The two may differ in any reminder, and in any return of a branch that the user doesn't manage.
spec fn look_alike(one: State, other: State, user: User) -> Bool {
  user.role < Role.area_manager.rank()
    and identical(one.names, other.names)
    and identical(one.area, other.area)
    and identical(one.branches, other.branches)
    and every id: Text {
      if one.branches.row(id) is some(branch) and branch.manager_ids.has(user.id) {
        every month: YearMonth { one.saved_return(id, month) == other.saved_return(id, month) }
      }
    }
}

type Outcome<T, E> = replied(T) | refused(E)

fn outcome<T, E>(query: fn() -> T fails E) -> Outcome<T, E> {
  :replied(query() catch refusal { return :refused(refusal) })
}

// Whether the call gets the same reply from both, or the same refusal.
fn agree<T, E>(one: State, other: State, call: fn(State) -> T fails E) -> ProofOnly<Bool> {
  (first, second) = (outcome(() => call(one)), outcome(() => call(other)))
  proof_only(identical(first, second))
}

pub fn sheet_keeps_secrets(
  one: State,
  other: State,
  user: User,
  now: Now,
  id: Text,
  month: YearMonth,
) -> ProofOnly<Bool> fails nothing {
  proved require look_alike(one, other, user)
  claim result

  first = outcome(() => returns.sheet(user, one, now, id, month))
  second = outcome(() => returns.sheet(user, other, now, id, month))
  prove (first is :replied(_)) == (second is :replied(_))
  if first is :replied(shown) and second is :replied(again) {
    prove one.saved_return(id, month) == other.saved_return(id, month)
    prove shown.version == again.version
    prove shown.history == again.history
    prove shown.benchmarks == again.benchmarks
    prove shown == again
  }

  proof_only(identical(first, second))
}

pub fn overview_keeps_secrets(
  one: State,
  other: State,
  user: User,
  now: Now,
  id: Text,
) -> ProofOnly<Bool> fails nothing {
  proved require look_alike(one, other, user)
  claim result

  first = outcome(() => overview.of_branch(user, one, now, id))
  second = outcome(() => overview.of_branch(user, other, now, id))
  if first is :replied(shown) and second is :replied(again) {
    prove shown.months == again.months
  }

  proof_only(identical(first, second))
}

pub fn list_keeps_secrets(one: State, other: State, user: User, now: Now) -> ProofOnly<Bool>
    fails nothing {
  proved require look_alike(one, other, user)
  claim result

  agree(one, other, db => branches.list(user, db, now))
}

pub fn start_keeps_secrets(one: State, other: State, user: User) -> ProofOnly<Bool> fails nothing {
  proved require look_alike(one, other, user)
  claim result

  agree(one, other, db => overview.starting_point(user, db))
}

pub fn hand_in_keeps_secrets(
  one: State,
  other: State,
  user: User,
  now: Now,
  id: Text,
  month: YearMonth,
  change: Edit<Entry?>,
) -> ProofOnly<Bool> fails nothing {
  proved require look_alike(one, other, user)
  claim result

  agree(one, other, db => {
    var changed = copy db

    // allow(lost-edit): only the reply is compared.
    returns.hand_in(user, edit changed, now, id, month, change)
  })
}
