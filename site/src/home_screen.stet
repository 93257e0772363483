// The first screen.
import ../../src/account
import ../../src/business { Business }
import ../../src/directory
import ./business_form { BusinessForm }
import ./layout { Shell }

view HomeScreen() at "/" in Shell {
  live me = await Server.account.me()
  live my_business = await Server.directory.my_business()

  match @me.standing {
    :admitted => <h1>"Hello, {@me.name}"</h1>
    :applied => <Application saved={@my_business}/>
    :turned_down | :removed => {
      <hgroup>
        <h1>"The chair hasn't admitted you"</h1>
        <p>"If you think that's a mistake, have a word with them. They can still let you in."</p>
      </hgroup>
    }
  }
}

view Application(saved: Business?) {
  <div class="stack form-width">
    <hgroup>
      <h1>
        if saved is none {
          "Tell the chair about your business"
        } else {
          "Your application is with the chair"
        }
      </h1>
      <p>"Once they've admitted you, you can give and receive referrals here."</p>
    </hgroup>
    <div class="card"><BusinessForm saved={saved}/></div>
  </div>
}
