// What the server saves, and the rules that it follows. Rows are held in memory, and each change is
// synced to a log on disk before the reply is sent.
import calls
import time { YearMonth }
import tzdata
import server/members
import server/private_rows { Private }
import server/saved_state
import server/store
import ../share/periods { Period, ordinal }
import ../share/trading { Trading }
import ./return_rules
import ./roles { Role }
import ./sales_return { Return }

// A form shows the message that follows each `where`.
pub type UserName = Text
  where not it.is_blank() and it.char_count() <= 100, "Enter a name of up to 100 characters."

pub type Currency = Text
  where it.size == 3 and it.bytes.all(letter => letter is 'A'..='Z'),
    "Enter three capital letters, such as GBP."

// `year_start` is the month in which the financial year starts.
pub data Area {
  currency: Currency,
  time_zone: Text,
  first_month: YearMonth,
  year_start: time.Month = 1,
}

pub fn Area.this_month(self, now: Moment) -> YearMonth {
  zone = tzdata.load(@time_zone) else panic("a zone is checked before it's saved")
  zone.to_local(now).date.year_month()
}

// The latest month that has ended.
pub fn Area.last_month(self, now: Moment) -> YearMonth {
  @this_month(now).plus_months(-1) else panic("the clock is past the year 0")
}

// The months that returns are collected for, oldest first.
pub fn Area.months_due(self, now: Moment) -> List<YearMonth> {
  claim every month: YearMonth {
    result.has(month) == (@first_month <= month < @this_month(now))
  }

  claim every i in 1..result.size { result[i - 1] < result[i] }

  last = @last_month(now)
  prove ordinal(last) == ordinal(@this_month(now)) - 1
  Period { first: @first_month, last }.months()
}

pub type BranchName = Text
  where not it.is_blank() and it.char_count() <= 60, "Enter a name of up to 60 characters."

pub data Branch { name: BranchName, trading: Trading, manager_ids: List<Text> = [] }

// A branch's id and a month.
pub type ReturnKey = (Text, YearMonth)

pub type State {
  // By user id. Show these to others, and not email addresses.
  pub names: store.Table<Text, UserName> = store.Table(),
  pub area: Area? = none,
  pub branches: store.Table<Text, Branch> = store.Table(),     // by id
  pub reminded_at: store.Table<Text, Moment> = store.Table(),  // by branch id

  // Each row's owner is its branch, and main.stet lists the code that can look inside.
  pub returns: store.Table<ReturnKey, Private<Return>> = store.Table(),
}

pub State is store.Tables

pub fn State.area_settings(self) -> Area {
  @area else fail calls.not_found("The area hasn't been set up yet.")
}

pub fn State.put_return(edit self, branch_id: Str, month: YearMonth, take saved: Return) {
  @returns.put((branch_id, month), Private(branch_id, saved))
}

pub const database = saved_state.Database<State>.new()

// Users sign in with an email address that they've shown is theirs. Their session is in a cookie.
pub const store_options: saved_state.Options = saved_state.Options {
  members: members.Options {
    token_transport: :cookie,
    names: :confirmed_emails,
    // So that an admin who leaves can be removed by another. Any admin can then demote or disable
    // the rest.
    top_role: Role.admin.rank(),
  },
}

pub State is saved_state.Stored {
  keeps_members = true
  keeps_jobs = true
  staff_role = Role.area_manager.rank()  // The lowest rank for an export that takes `Staff`.

  // This runs after every change, whichever mutation or job made it. If a rule is broken,
  // nothing is saved. `proved require` shows that no mutation can break it.
  fn rules(before: State, after: State, edit tx: saved_state.Tx) {
    State { names, area, branches, reminded_at, returns } = after
    is_area_manager = tx.role >= Role.area_manager.rank()

    only_own_name = names.all_changes(before.names, (member_id, _, _) => member_id == tx.user_id)
    tx.guard_rule("only an area manager sets someone else's name", only_own_name or is_area_manager)

    // Removing a name counts as changing it, or else it could be put back as another.
    kept_names = tx.keeps_rule(
      "a branch manager changes no name, even their own",
      names.all_old_rows(before.names, _ => is_area_manager),
    )
    proved require kept_names

    // This isn't proved, since inviting again and withdrawing leave it to the library to test
    // ranks.
    only_branch_managers = names.all_changes(before.names, (member_id, was, _) => {
      member = tx.members.get(member_id) else return true
      was is none or member.role < Role.area_manager.rank()
    })

    tx.guard_rule(
      "only an admin renames an area manager or an admin",
      only_branch_managers or tx.role >= Role.admin.rank(),
    )

    kept_area =
      tx.keeps_rule("only an area manager changes the area", is_area_manager or area == before.area)
    proved require kept_area

    kept_branches = tx.keeps_rule(
      "only an area manager changes the branches",
      branches.all_changes(before.branches, (_, _, _) => is_area_manager),
    )
    proved require kept_branches

    // Its dates decide which part of a bridge its returns count in.
    keeps_own_dates = branches.all_changes(before.branches, (id, was, now) => {
      (some(previous), some(changed)) = (was, now) else return true
      previous.trading == changed.trading
        or not before.manages(tx.user_id, id)
        or before.returns.all().under(id).keys().is_empty()
    })

    kept_dates =
      tx.keeps_rule("nobody changes their own branch's dates once it has a return", keeps_own_dates)
    proved require kept_dates

    kept_reminders = tx.keeps_rule(
      "only an area manager reminds a branch",
      reminded_at.all_changes(before.reminded_at, (_, _, _) => is_area_manager),
    )
    proved require kept_reminders

    is_by_own_manager = returns.all_changes(before.returns, (key, was, now) => {
      not return_rules.is_handing_in(opened(was), opened(now)) or before.manages(tx.user_id, key.0)
    })

    kept_authors =
      tx.keeps_rule("only a branch's own managers hand in its figures", is_by_own_manager)
    proved require kept_authors

    is_signed = returns.all_changes(before.returns, (_, _, now) => {
      return_rules.names_its_author(opened(now), tx.user_id)
    })

    kept_signing = tx.keeps_rule("a return's author is whoever handed it in", is_signed)
    proved require kept_signing

    is_by_area_manager = returns.all_changes(before.returns, (_, _, now) => {
      is_area_manager or not return_rules.is_deciding(opened(now))
    })

    kept_deciders = tx.keeps_rule("only an area manager decides on a return", is_by_area_manager)
    proved require kept_deciders

    keeps_figures = returns.all_changes(before.returns, (_, was, now) => {
      return_rules.decision_keeps_figures(opened(was), opened(now))
    })

    kept_figures = tx.keeps_rule("a decision never changes the figures", keeps_figures)
    proved require kept_figures

    respects_acceptance = returns.all_changes(before.returns, (_, was, now) => {
      return_rules.respects_acceptance(opened(was), opened(now), tx.user_id)
    })

    kept_accepted = tx.keeps_rule("accepted figures can't be changed", respects_acceptance)
    proved require kept_accepted

    is_checked = returns.all_changes(before.returns, (_, was, now) => {
      return_rules.is_checked_by_another(opened(was), opened(now), tx.user_id)
    })

    kept_checking = tx.keeps_rule("nobody accepts their own figures", is_checked)
    proved require kept_checking

    is_impartial = returns.all_changes(before.returns, (key, was, now) => {
      not return_rules.touches_the_totals(opened(was), opened(now))
        or not before.manages(tx.user_id, key.0)
    })

    kept_impartial =
      tx.keeps_rule("nobody accepts or reopens their own branch's return", is_impartial)
    proved require kept_impartial

    is_recorded = returns.all_changes(before.returns, (_, was, now) => {
      return_rules.adds_to_history(opened(was), opened(now), tx.user_id)
    })

    kept_history = tx.keeps_rule("a return's history is only added to", is_recorded)
    proved require kept_history

    is_truthful = returns.all_changes(before.returns, (_, was, now) => {
      return_rules.tells_what_happened(opened(was), opened(now), tx.now)
    })

    kept_truth = tx.keeps_rule("a return's history says what was done, and when", is_truthful)
    proved require kept_truth

    is_bounded = returns.all_changes(before.returns, (_, _, now) => {
      return_rules.waits_for_a_decision(opened(now))
    })

    kept_bound = tx.keeps_rule("a return is only handed in so many times in a row", is_bounded)
    proved require kept_bound

    has_ended = returns.all_changes(before.returns, (key, _, now) => {
      opened(now)?.status != :waiting
        or (area is some(set_up) and key.1 < set_up.this_month(tx.now))
    })

    kept_ending = tx.keeps_rule("a month is only handed in once it has ended", has_ended)
    proved require kept_ending

    // This can be broken by saving a return, or by changing its branch.
    fits_dates = returns.all_changes(before.returns, (key, _, _) => after.fits_branch(key))
      and branches.all_changes(before.branches, (id, _, _) => {
        returns.all().under(id).keys().all(key => after.fits_branch(key))
      })

    tx.guard_rule("a return fits the days that its branch traded", fits_dates)
  }

  // These also run on every saved row when a new release starts, so they cover older returns too.
  fn invariants(before: State, after: State, edit checks: saved_state.Checks) {
    // Who may read a return goes by its owner, and who may hand it in by its key.
    has_right_owner = after.returns.all_changes(before.returns, (key, _, now) => {
      now is none or now?.owner == key.0
    })

    kept_owners = checks.keeps_rule("a return's owner is the branch in its key", has_right_owner)
    proved require kept_owners

    was_open = after.returns.all_new_values(
      before.returns,
      row => opened(row)?.entry.figures,
      found => found is some(figures) and (figures.sales == 0 or figures.days_open > 0),
    )

    kept_open = checks.keeps_rule("there are no sales without a day open", was_open)
    proved require kept_open
  }
}

fn opened(stored: Private<Return>?) -> Return? {
  row = try stored
  row.read(private_rows.read_as(row.owner))
}

// The return that's saved for a branch and a month. Only a claim can call this.
pub spec fn State.saved_return(self, branch_id: Text, month: YearMonth) -> Return? {
  opened(@returns.row((branch_id, month)))
}

fn State.manages(self, user_id: Str, branch_id: Str) -> Bool {
  @branches.get(branch_id) is some(branch) and branch.manager_ids.has(user_id)
}

fn State.fits_branch(self, key: ReturnKey) -> Bool {
  (branch_id, month) = key
  saved = opened(@returns.get(key)) else return true
  @branches.get(branch_id) is some(branch) and saved.fits(branch.trading.days_in(month))
}
