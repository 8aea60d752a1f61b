// What the server saves, and the rules that it follows. Rows are held in memory, and each change is
// synced to a log on disk before the reply is sent.
import time { YearMonth }
import tzdata
import server/members
import server/saved_state
import server/store
import ../share/trading { Trading }
import ./roles { Role }

// A form shows the message that follows each `where`.
pub type UserName = Text
  where not it.is_blank() and it.char_count() <= 100, "Enter a name of up to 100 characters."

pub type Currency = Text
  where it.size == 3 and it.bytes.all(letter => letter is 'A'..='Z'),
    "Enter three capital letters, such as GBP."

pub data Area { currency: Currency, time_zone: Text, first_month: YearMonth }

pub fn Area.this_month(self, now: Moment) -> YearMonth {
  zone = tzdata.load(@time_zone) else panic("a zone is checked before it's saved")
  zone.to_local(now).date.year_month()
}

// The latest month that has ended.
pub fn Area.last_month(self, now: Moment) -> YearMonth {
  @this_month(now).plus_months(-1) else panic("the clock is past the year 0")
}

// The months that returns are collected for, oldest first.
pub fn Area.months_due(self, now: Moment) -> List<YearMonth> {
  @first_month.through(@last_month(now))
}

pub type BranchName = Text
  where not it.is_blank() and it.char_count() <= 60, "Enter a name of up to 60 characters."

pub data Branch { name: BranchName, trading: Trading, manager_ids: List<Text> = [] }

pub type State {
  // By user id. Show these to others, and not email addresses.
  pub names: store.Table<Text, UserName> = store.Table(),
  pub area: Area? = none,
  pub branches: store.Table<Text, Branch> = store.Table(),  // by id
}

pub State is store.Tables

pub const database = saved_state.Database<State>.new()

// Users sign in with an email address that they've shown is theirs. Their session is in a cookie.
pub const store_options: saved_state.Options = saved_state.Options {
  members: members.Options {
    token_transport: :cookie,
    names: :confirmed_emails,
    // So that an admin who leaves can be removed by another. Any admin can then demote or disable
    // the rest, so say that in your README.
    top_role: Role.admin.rank(),
  },
}

pub State is saved_state.Stored {
  keeps_members = true
  keeps_jobs = true
  staff_role = Role.area_manager.rank()  // The lowest rank for an export that takes `Staff`.

  // This runs after every change, whichever mutation, job or sign-up made it. If a rule is broken,
  // nothing is saved. `proved require` shows that no mutation can break it.
  fn rules(before: State, after: State, edit tx: saved_state.Tx) {
    State { names, area, branches } = after
    is_area_manager = tx.role >= Role.area_manager.rank()

    only_own_name = names.all_changes(before.names, (member_id, _, _) => member_id == tx.user_id)
    tx.guard_rule("only an area manager sets someone else's name", only_own_name or is_area_manager)

    kept_area =
      tx.keeps_rule("only an area manager changes the area", is_area_manager or area == before.area)
    proved require kept_area

    kept_branches = tx.keeps_rule(
      "only an area manager changes the branches",
      branches.all_changes(before.branches, (_, _, _) => is_area_manager),
    )
    proved require kept_branches
  }
}
