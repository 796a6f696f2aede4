// The first screen. A clerk is sent on to the list of counts.
import router
import ../../src/account
import ./layout { Shell }

view HomeScreen() at "/" in Shell {
  live me = await Server.account.me()

  task redirect {
    if @me.is_clerk { router.replace("/counts") }
  }

  <h1>"Hello, {@me.name}"</h1>
}
