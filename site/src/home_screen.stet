// The first screen passes each person on to where their work is.
import router
import ../../src/overview
import ./layout { Shell }

view HomeScreen() at "/" in Shell {
  live start = await Server.overview.starting_point()

  task go_on {
    match @start {
      :settings => router.replace("/settings")
      :branches => router.replace("/branches")
      :branch(id) => router.replace("/branches/{id}")
      :comparison => router.replace("/compare")
    }
  }

  <p class="muted">"Opening…"</p>
}
