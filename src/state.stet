// What the server saves, and the rules that it follows. Rows are held in memory, and each change is
// synced to a log on disk before the reply is sent.
part state_rules

import calls
import time { YearMonth }
import tzdata
import server/members
import server/private_rows { Private }
import server/saved_state
import server/store
import ../share/periods { Period, ordinal }
import ../share/trading { Trading }
import ./return_rules
import ./roles { Role }
import ./sales_return { Return }

// A form shows the message that follows each `where`.
pub type UserName = Text
  where not it.is_blank() and it.char_count() <= 100, "Enter a name of up to 100 characters."

pub type Currency = Text
  where it.size == 3 and it.bytes.all(letter => letter is 'A'..='Z'),
    "Enter three capital letters, such as GBP."

// `year_start` is the month in which the financial year starts.
pub data Area {
  currency: Currency,
  time_zone: Text,
  first_month: YearMonth,
  year_start: time.Month = 1,
}

pub fn Area.this_month(self, now: Moment) -> YearMonth {
  zone = tzdata.load(@time_zone) else panic("a zone is checked before it's saved")
  zone.to_local(now).date.year_month()
}

// The latest month that has ended.
pub fn Area.last_month(self, now: Moment) -> YearMonth {
  @this_month(now).plus_months(-1) else panic("the clock is past the year 0")
}

// The months that returns are collected for, oldest first.
pub fn Area.months_due(self, now: Moment) -> List<YearMonth> {
  claim every month: YearMonth {
    result.has(month) == (@first_month <= month < @this_month(now))
  }

  claim every i in 1..result.size { result[i - 1] < result[i] }

  last = @last_month(now)
  prove ordinal(last) == ordinal(@this_month(now)) - 1
  Period { first: @first_month, last }.months()
}

pub type BranchName = Text
  where not it.is_blank() and it.char_count() <= 60, "Enter a name of up to 60 characters."

pub data Branch { name: BranchName, trading: Trading, manager_ids: List<Text> = [] }

// A branch's id and a month.
pub type ReturnKey = (Text, YearMonth)

pub type State {
  // By user id. Show these to others, and not email addresses.
  pub names: store.Table<Text, UserName> = store.Table(),
  pub area: Area? = none,
  pub branches: store.Table<Text, Branch> = store.Table(),     // by id
  pub reminded_at: store.Table<Text, Moment> = store.Table(),  // by branch id

  // Each row's owner is its branch, and main.stet lists the code that can look inside.
  pub returns: store.Table<ReturnKey, Private<Return>> = store.Table(),
}

pub State is store.Tables

pub fn State.area_settings(self) -> Area {
  @area else fail calls.not_found("The area hasn't been set up yet.")
}

pub fn State.put_return(edit self, branch_id: Str, month: YearMonth, take saved: Return) {
  @returns.put((branch_id, month), Private(branch_id, saved))
}

pub const database = saved_state.Database<State>.new()

// Users sign in with an email address that they've shown is theirs. Their session is in a cookie.
pub const store_options: saved_state.Options = saved_state.Options {
  members: members.Options {
    token_transport: :cookie,
    names: :confirmed_emails,
    // So that an admin who leaves can be removed by another. Any admin can then demote or disable
    // the rest.
    top_role: Role.admin.rank(),
  },
}

pub State is saved_state.Stored {
  keeps_members = true
  keeps_jobs = true
  staff_role = Role.area_manager.rank()  // The lowest rank for an export that takes `Staff`.

  // This runs after every change, whichever mutation or job made it. If a rule is broken, nothing
  // is saved. All but the first rule are in state_rules.stet.
  fn rules(before: State, after: State, edit tx: saved_state.Tx) {
    // A new field won't compile until it's listed here, so that its rules aren't forgotten.
    State { names: _, area: _, branches: _, reminded_at: _, returns: _ } = after

    // Keep a proved rule here. A function only passes its callees' `proved require` lines on to the
    // mutations if it has one of its own.
    is_kept = tx.keeps_rule(
      "only an area manager changes the area",
      is_by_area_manager(tx) or after.area == before.area,
    )
    proved require is_kept

    rules_on_names_and_branches(before, after, edit tx)
    rules_on_handing_in(before, after, edit tx)
    rules_on_deciding(before, after, edit tx)
    rules_on_histories(before, after, edit tx)
    unproved_rules(before, after, edit tx)
  }

  // These also run on every saved row when a new release starts, so they cover older returns too.
  fn invariants(before: State, after: State, edit checks: saved_state.Checks) {
    // Who may read a return goes by its owner, and who may hand it in by its key.
    has_right_owner = after.returns.all_changes(before.returns, (key, _, now) => {
      now is none or now?.owner == key.0
    })

    kept_owners = checks.keeps_rule("a return's owner is the branch in its key", has_right_owner)
    proved require kept_owners

    was_open = after.returns.all_new_values(
      before.returns,
      row => opened(row)?.entry.figures,
      found => found is some(figures) and (figures.sales == 0 or figures.days_open > 0),
    )

    kept_open = checks.keeps_rule("there are no sales without a day open", was_open)
    proved require kept_open
  }
}

fn opened(stored: Private<Return>?) -> Return? {
  row = try stored
  row.read(private_rows.read_as(row.owner))
}

// The return that's saved for a branch and a month. Only a claim can call this.
pub spec fn State.saved_return(self, branch_id: Text, month: YearMonth) -> Return? {
  opened(@returns.row((branch_id, month)))
}
