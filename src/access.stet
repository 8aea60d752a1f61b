// Who may see and do what. Queries and mutations get their rows from these functions, and don't
// test the user themselves.
import calls
import time { YearMonth }
import server/backend { User }
import server/private_rows { Reader }
import ./ledger { Ledger }
import ./roles { Role }
import ./sales_return { Return, Status }
import ./state { Branch, State }

pub fn is_area_manager(user: User) -> Bool { user.role >= Role.area_manager.rank() }

pub fn check_is_area_manager(user: User) {
  if not is_area_manager(user) { fail calls.forbidden("That's only for area managers.") }
}

// Whether the user may change the name of someone with this rank, who may be themselves.
pub fn may_rename(user: User, their_rank: Int) -> Bool {
  user.role >= Role.admin.rank()
    or (is_area_manager(user) and their_rank < Role.area_manager.rank())
}

pub fn check_may_rename(user: User, their_rank: Int) {
  if not may_rename(user, their_rank) {
    fail calls.forbidden("You aren't allowed to change that name.")
  }
}

pub fn manages(user: User, saved: Branch) -> Bool { saved.manager_ids.has(user.id) }

// An area manager who also manages this branch.
pub fn is_standing_in(user: User, saved: Branch) -> Bool {
  is_area_manager(user) and manages(user, saved)
}

pub fn check_may_change_dates(user_id: Str, books: Ledger) {
  if books.branch.manager_ids.has(user_id) and books.returns.size > 0 {
    fail calls.forbidden(
      "You manage this branch and it has returns, so another area manager must change its dates."
    )
  }
}

fn may_see(user: User, saved: Branch) -> Bool { is_area_manager(user) or manages(user, saved) }

// The branches that the user may see, each with its id.
pub fn branches(db: State, user: User) -> List<(Text, Branch)> {
  db.branches.all().to_list().filter(((_, saved)) => may_see(user, saved))
}

// Someone else's branch gets the same answer as one that doesn't exist.
pub fn branch(db: State, user: User, id: Str) -> Branch {
  if db.branches.get(id) is some(saved) and may_see(user, saved) { return saved }
  fail no_such_branch()
}

fn no_such_branch() -> calls.CallError {
  calls.not_found("That branch doesn't exist, or isn't one of yours.")
}

// The only way for a query or a mutation to look inside a saved return, as main.stet claims.
pub fn reader_for(db: State, user: User, branch_id: Str) -> Reader {
  claim if succeeds {
    user.role >= Role.area_manager.rank()
      or (db.branches.row(result.owner) is some(theirs) and theirs.manager_ids.has(user.id))
  }

  _ = branch(db, user, branch_id)
  private_rows.read_as(branch_id)
}

pub fn find_return(db: State, user: User, branch_id: Str, month: YearMonth) -> Return? {
  reader = reader_for(db, user, branch_id)
  stored = try db.returns.get((branch_id, month))
  stored.read(reader) else panic("a return's owner is its branch")
}

pub fn ledger_of(db: State, user: User, id: Str) -> Ledger {
  claim succeeds == (db.branches.row(id) is some(saved) and is_entitled(user, saved))
  claim if succeeds { result.id == id and result.is_as_saved(db) }
  claim if fails refusal { identical(refusal, no_such_branch()) }

  returns = returns_of(db, reader_for(db, user, id))
  Ledger { id, branch: branch(db, user, id), returns }
}

// All the returns of the branch that the reader is for.
pub fn returns_of(db: State, reader: Reader) -> Map<YearMonth, Return> {
  claim every month: YearMonth { result.get(month) == db.saved_return(reader.owner, month) }

  id = reader.owner
  var returns = Map<YearMonth, Return>()
  for row in db.returns.all().under(id) {
    invariant every month: YearMonth {
      returns.get(month)
        == if _rest.rows_left().has((id, month)) { none } else { db.saved_return(id, month) }
    }

    stored = row.value()
    returns[row.key().1] = stored.read(reader) else panic("a return's owner is its branch")
  }

  returns
}

pub fn ledgers(db: State, user: User) -> List<Ledger> {
  // There's one for each branch that the user may see, and for no other.
  claim succeeds
  claim if succeeds {
    result.map(books => (books.id, books.branch))
      == db.branches.entries().filter(((_, saved)) => is_entitled(user, saved))
  }

  claim if succeeds {
    every books in result { books.is_as_saved(db) }
  }

  branches(db, user).map(((id, _)) => ledger_of(db, user, id))
}

pub spec fn is_entitled(user: User, saved: Branch) -> Bool {
  user.role >= Role.area_manager.rank() or saved.manager_ids.has(user.id)
}

pub spec fn may_read(db: State, user: User, branch_id: Text) -> Bool {
  db.branches.row(branch_id) is some(saved) and is_entitled(user, saved)
}

// ## Refusals
// Each returns why the user may not do that, or none if they may. The page is told the answers too,
// so it offers only what the server would allow.

pub fn hand_in_refusal(user: User, saved: Branch, status: Status?) -> Str? {
  if not manages(user, saved) {
    return "Only a branch's own managers can hand in its figures."
  }

  if status == :accepted {
    return "This return has been accepted, so it can't be changed. Ask your area manager to reopen it."
  }

  none
}

pub fn accept_refusal(user: User, its_branch: Branch, saved: Return) -> Str? {
  decision_refusal(:accept, is_area_manager(user), saved.status, stake_in(user, its_branch, saved))
}

pub fn send_back_refusal(user: User, its_branch: Branch, saved: Return) -> Str? {
  decision_refusal(
    :send_back,
    is_area_manager(user),
    saved.status,
    stake_in(user, its_branch, saved),
  )
}

type Decision = accept | send_back

// What someone has to do with a return.
type Stake = manager | author | neither

fn stake_in(user: User, its_branch: Branch, saved: Return) -> Stake {
  if manages(user, its_branch) { return :manager }
  if saved.author_id == user.id { :author } else { :neither }
}

const own_branch = "You manage this branch, so another area manager must decide."
const own_figures = "You handed this in, so ask another area manager."

// The first row that matches wins.
table decision_refusal(decision: Decision, may_decide: Bool, status: Status, stake: Stake) -> Str? {
  _          | false | _          | _        => "Only an area manager can decide on a return."
  _          | _     | :sent_back | _        => "That return has already been sent back."
  :accept    | _     | :accepted  | _        => "That return has already been accepted."
  :send_back | _     | :waiting   | _        => none
  _          | _     | _          | :manager => own_branch
  _          | _     | _          | :author  => own_figures
  _          | _     | _          | :neither => none
}
