// The branches that still owe returns, and reminding them.
import calls
import server/backend { After, Now, Tx, User }
import server/jobs { Queue }
import ./absence { Absentee }
import ./access
import ./account
import ./account_mail
import ./branches
import ./ledger
import ./reminder_mail { Reminder, Reminders }
import ./roles { Role }
import ./state { Branch, State }

pub data LateBranch { absentee: Absentee, managers: List<Text>, reminded_at: Moment? }
pub data ChaseList { currency: Text = "", branches: List<LateBranch> = [] }

export query list(user: User, db: State, now: Now) -> ChaseList {
  claim succeeds == (user.role >= Role.area_manager.rank())

  // Every branch that owes a return is listed once, in order, with just the months that it owes.
  claim if succeeds and db.area is some(set_up) {
    absence.is_ranking(
      result.branches.map(late => late.absentee),
      db,
      set_up.months_due(now),
      it => it is :missing(:not_handed_in | :sent_back),
    )
  }

  access.check_is_area_manager(user)
  area = db.area else return ChaseList {}
  ledgers = access.ledgers(db, user)
  prove ledger.are_whole_area(ledgers, db)
  ranked = absence.ranked(ledgers, area.months_due(now), it => it.is_owed())
  prove every it in ranked { db.branches.row(it.branch_id) is not none }
  listed = ranked.map(it => late_branch(db, user, it))
  prove listed.map(late => late.absentee) == ranked
  ChaseList { currency: area.currency, branches: listed }
}

fn late_branch(db: State, user: User, absentee: Absentee) -> LateBranch {
  claim succeeds
    == (db.branches.row(absentee.branch_id) is some(saved) and access.is_entitled(user, saved))
  claim if succeeds { result.absentee == absentee }

  branch = access.branch(db, user, absentee.branch_id)
  LateBranch {
    absentee,
    managers: branches.manager_names(db, branch),
    reminded_at: db.reminded_at.get(absentee.branch_id),
  }
}

// Mails a branch's managers the months that it owes. Checking the mail settings needs a port, which
// a transaction can't use, so Reminding's `save` is the transaction.
export mutation remind(user: User, branch_id: Text) -> After<Reminding, ()> {
  access.check_is_area_manager(user)
  account_mail.check_can_send()
  After(Reminding { branch_id })
}

data Reminding { branch_id: Text }

Reminding is backend.Change {
  fn save(self, user: User, edit db: State, edit tx: Tx) {
    access.check_is_area_manager(user)
    books = access.ledger_of(db, user, @branch_id)
    if books.months_owed(db.area_settings(), tx.now).is_empty() {
      fail calls.invalid("{books.branch.name} has handed everything in.")
    }

    if db.reminded_at.get(@branch_id) is some(last_time) and tx.now < last_time + 12h {
      fail calls.invalid("{books.branch.name} has already been reminded in the last 12 hours.")
    }

    // This takes the place of any earlier reminder that's still waiting to be sent.
    Reminders {}.remove_for(edit tx, @branch_id)
    sender_name = account.name_of(db, user.id)
    for manager_id in recipients(tx, books.branch) {
      Reminders {}.add(edit tx, @branch_id, Reminder {
        branch_id: @branch_id,
        manager_id,
        sender_name,
      })
    }

    db.reminded_at.put(@branch_id, tx.now)
  }
}

// Fails if there are none.
fn recipients(tx: Tx, branch: Branch) -> List<Text> {
  ids = branch.manager_ids.filter(id => tx.members.get(id)?.disabled == false)
  if ids.is_empty() {
    fail calls.invalid("{branch.name} has no manager who can sign in.")
  }

  ids
}
