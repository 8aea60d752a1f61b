// The rules that `State.rules` checks after every change, by subject. `proved require` shows that
// no mutation or job can break the rule above it. Only the three in `unproved_rules` lack one.
part of state

fn is_by_area_manager(tx: saved_state.Tx) -> Bool { tx.role >= Role.area_manager.rank() }

fn State.manages(self, user_id: Str, branch_id: Str) -> Bool {
  @branches.get(branch_id) is some(branch) and branch.manager_ids.has(user_id)
}

// ## Names, branches and reminders

fn rules_on_names_and_branches(before: State, after: State, edit tx: saved_state.Tx) {
  // Removing a name counts as changing it, or else it could be put back as another.
  var is_kept = tx.keeps_rule(
    "a branch manager changes no name, even their own",
    after.names.all_old_rows(before.names, _ => is_by_area_manager(tx)),
  )
  proved require is_kept

  is_kept = tx.keeps_rule(
    "only an area manager changes the branches",
    after.branches.all_changes(before.branches, (_, _, _) => is_by_area_manager(tx)),
  )
  proved require is_kept

  // Its dates decide which part of a bridge its returns count in.
  is_kept = tx.keeps_rule(
    "nobody changes their own branch's dates once it has a return",
    after.branches.all_changes(before.branches, (id, was, now) => {
      (some(previous), some(changed)) = (was, now) else return true
      previous.trading == changed.trading
        or not before.manages(tx.user_id, id)
        or before.returns.all().under(id).keys().is_empty()
    }),
  )
  proved require is_kept

  is_kept = tx.keeps_rule(
    "only an area manager reminds a branch",
    after.reminded_at.all_changes(before.reminded_at, (_, _, _) => is_by_area_manager(tx)),
  )
  proved require is_kept
}

// ## Returns

fn rules_on_handing_in(before: State, after: State, edit tx: saved_state.Tx) {
  var is_kept = tx.keeps_rule(
    "only a branch's own managers hand in its figures",
    after.returns.all_changes(before.returns, (key, was, now) => {
      not return_rules.is_handing_in(opened(was), opened(now)) or before.manages(tx.user_id, key.0)
    }),
  )
  proved require is_kept

  is_kept = tx.keeps_rule(
    "a return's author is whoever handed it in",
    after.returns.all_changes(before.returns, (_, _, now) => {
      return_rules.names_its_author(opened(now), tx.user_id)
    }),
  )
  proved require is_kept

  is_kept = tx.keeps_rule(
    "a return is only handed in so many times in a row",
    after.returns.all_changes(before.returns, (_, _, now) => {
      return_rules.waits_for_a_decision(opened(now))
    }),
  )
  proved require is_kept

  is_kept = tx.keeps_rule(
    "a month is only handed in once it has ended",
    after.returns.all_changes(before.returns, (key, _, now) => {
      opened(now)?.status != :waiting
        or (after.area is some(area) and key.1 < area.this_month(tx.now))
    }),
  )
  proved require is_kept
}

fn rules_on_deciding(before: State, after: State, edit tx: saved_state.Tx) {
  var is_kept = tx.keeps_rule(
    "only an area manager decides on a return",
    after.returns.all_changes(before.returns, (_, _, now) => {
      is_by_area_manager(tx) or not return_rules.is_deciding(opened(now))
    }),
  )
  proved require is_kept

  is_kept = tx.keeps_rule(
    "a decision never changes the figures",
    after.returns.all_changes(before.returns, (_, was, now) => {
      return_rules.decision_keeps_figures(opened(was), opened(now))
    }),
  )
  proved require is_kept

  is_kept = tx.keeps_rule(
    "accepted figures can't be changed",
    after.returns.all_changes(before.returns, (_, was, now) => {
      return_rules.respects_acceptance(opened(was), opened(now), tx.user_id)
    }),
  )
  proved require is_kept

  is_kept = tx.keeps_rule(
    "nobody accepts their own figures",
    after.returns.all_changes(before.returns, (_, was, now) => {
      return_rules.is_checked_by_another(opened(was), opened(now), tx.user_id)
    }),
  )
  proved require is_kept

  is_kept = tx.keeps_rule(
    "nobody accepts or reopens their own branch's return",
    after.returns.all_changes(before.returns, (key, was, now) => {
      not return_rules.touches_the_totals(opened(was), opened(now))
        or not before.manages(tx.user_id, key.0)
    }),
  )
  proved require is_kept
}

fn rules_on_histories(before: State, after: State, edit tx: saved_state.Tx) {
  var is_kept = tx.keeps_rule(
    "a return's history is only added to",
    after.returns.all_changes(before.returns, (_, was, now) => {
      return_rules.adds_to_history(opened(was), opened(now), tx.user_id)
    }),
  )
  proved require is_kept

  is_kept = tx.keeps_rule(
    "a return's history says what was done, and when",
    after.returns.all_changes(before.returns, (_, was, now) => {
      return_rules.tells_what_happened(opened(was), opened(now), tx.now)
    }),
  )
  proved require is_kept
}

// ## Checked on every change, but not proved

fn unproved_rules(before: State, after: State, edit tx: saved_state.Tx) {
  tx.guard_rule(
    "only an area manager sets someone else's name",
    is_by_area_manager(tx) or after.names.all_changes(before.names, (id, _, _) => id == tx.user_id),
  )

  // Inviting again and withdrawing leave it to the library to test ranks.
  tx.guard_rule(
    "only an admin renames an area manager or an admin",
    tx.role >= Role.admin.rank() or after.names.all_changes(before.names, (id, was, _) => {
      member = tx.members.get(id) else return true
      was is none or member.role < Role.area_manager.rank()
    }),
  )

  // This can be broken by saving a return, or by changing its branch.
  tx.guard_rule(
    "a return fits the days that its branch traded",
    after.returns.all_changes(before.returns, (key, _, _) => after.fits_branch(key))
      and after.branches.all_changes(before.branches, (id, _, _) => {
        after.returns.all().under(id).keys().all(key => after.fits_branch(key))
      }),
  )
}

fn State.fits_branch(self, key: ReturnKey) -> Bool {
  (branch_id, month) = key
  saved = opened(@returns.get(key)) else return true
  @branches.get(branch_id) is some(branch) and saved.fits(branch.trading.days_in(month))
}
