// The first screen.
import ../../src/account
import ./layout { Shell }

view HomeScreen() at "/" in Shell {
  live me = await Server.account.me()

  match @me.standing {
    :admitted => <h1>"Hello, {@me.name}"</h1>
    :applied => <h1>"Your application is with the chair"</h1>
    :turned_down | :removed => <h1>"The chair hasn't admitted you"</h1>
  }
}
