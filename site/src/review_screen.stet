// The returns that are waiting for an area manager.
import ../../share/months
import ../../src/returns { Sheet }
import ../../src/review
import ./accept_all { AcceptAll }
import ./decision { DecisionButtons }
import ./layout { Shell }
import ./moved_cards { WatchedCards }
import ./return_figures { FiguresSummary }

view ReviewScreen() at "/review" in Shell {
  live waiting = await Server.review.waiting()

  <title>"Returns to review"</title>
  <header>
    <hgroup>
      <h1>"Returns to review"</h1>
      <p>"A return only counts in the totals once you accept it."</p>
    </hgroup>
    <AcceptAll waiting={@waiting}/>
  </header>
  if @waiting.is_empty() { <p class="empty">"Nothing is waiting for you."</p> }
  <WatchedCards waiting={@waiting}>
    for sheet in @waiting key "{sheet.version.branch_id} {sheet.version.month}" {
      <WaitingCard sheet={sheet}/>
    }
  </WatchedCards>
}

view WaitingCard(sheet: Sheet) {
  live version = sheet.version

  <article class="card stack">
    <hgroup>
      <h2><a href="/branches/{@version.branch_id}/{@version.month}">{sheet.branch_name}</a></h2>
      <p>
        {months.full_name(@version.month)}
        if sheet.history.last() is some(line) { ", from {line.name}" }
        if sheet.history.size > 1 { " " <span class="badge">"Handed in again"</span> }
      </p>
    </hgroup>
    <FiguresSummary sheet={sheet}/>
    <DecisionButtons sheet={sheet} is_on_list={true}/>
  </article>
}
