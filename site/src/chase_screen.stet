// The branches that owe returns, with the one that matters most at the top.
import icons { Icon }
import locale
import widgets/relative_time { RelativeTime }
import widgets/toasts
import ../../src/chasing { LateBranch }
import ./absentees { Gaps, LastSales }
import ./layout { Shell }

view ChaseScreen() at "/chase" in Shell {
  live found = await Server.chasing.list()

  <title>"Branches to chase"</title>
  <hgroup>
    <h1>"Branches to chase"</h1>
    <p>"The largest last accepted sales come first, since they leave the totals most uncertain."</p>
  </hgroup>
  if @found.branches.first() is some(top) {
    <ol class="ranking">
      for late in @found.branches key late.absentee.branch_id {
        <li>
          <Who late={late}/>
          <LastSales absentee={late.absentee} top={top.absentee} currency={@found.currency}/>
          <RemindButton late={late}/>
        </li>
      }
    </ol>
  } else {
    <p class="empty">"No branch owes a return."</p>
  }
}

view Who(late: LateBranch) {
  <div class="who">
    <h3><a href="/branches/{late.absentee.branch_id}">{late.absentee.name}</a></h3>
    if late.managers.is_empty() {
      <p class="warning">"It has no manager to hand anything in."</p>
    } else {
      <p class="muted">"Managed by {locale.list(late.managers)}"</p>
    }
    <Gaps absentee={late.absentee}/>
  </div>
}

view RemindButton(late: LateBranch) {
  <div class="reminder">
    <button
      aria-label="Remind {late.absentee.name}"
      disabled={late.managers.is_empty()}
      on.click={
        await Server.chasing.remind(late.absentee.branch_id)
        toasts.show("The reminder is on its way.", kind: :success)
      }
    >
      <Icon name={icons.mail}/>"Remind"
    </button>
    if late.reminded_at is some(at) {
      <small class="muted">"Reminded "<RelativeTime at={at} is_past={true}/></small>
    }
  </div>
}
