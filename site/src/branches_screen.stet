// Every branch that the user may see.
import ../../src/branches
import ./layout { Shell }

view BranchesScreen() at "/" in Shell {
  live listed = await Server.branches.list()

  <h1>"Branches"</h1>
  if @listed.is_empty() { <p class="empty">"There are no branches yet."</p> }
  <ul class="list">
    for branch in @listed { <li>{branch.name}</li> }
  </ul>
}
