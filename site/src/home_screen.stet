// The first screen passes each person on to where their work is.
import router
import ../../src/account
import ./layout { Shell }

view HomeScreen() at "/" in Shell {
  task go_on { router.replace("/branches") }

  <p class="muted">"Opening…"</p>
}
