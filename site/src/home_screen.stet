// The first screen.
import ../../src/account
import ../../src/business { Business }
import ../../src/directory
import ../../src/home
import ./business_form { BusinessForm }
import ./layout { Shell }
import ./overview { MemberHome }

view HomeScreen() at "/" in Shell {
  live me = await Server.account.me()
  live my_business = await Server.directory.my_business()
  live overview = await Server.home.overview()

  if @overview is some(overview) {
    <MemberHome me={@me} overview={overview} is_listed={@my_business is not none}/>
  } else if @me.standing is :applied {
    <Application saved={@my_business}/>
  } else if @me.standing is :turned_down {
    <hgroup>
      <h1>"The chair hasn't admitted you"</h1>
      <p>"If you think that's a mistake, have a word with them. They can still let you in."</p>
    </hgroup>
  }
}

view Application(saved: Business?) {
  <div class="stack form-width">
    <hgroup>
      <h1>
        if saved is none {
          "Tell the chair about your business"
        } else {
          "Your application is with the chair"
        }
      </h1>
      <p>"Once they've admitted you, you can give and receive referrals here."</p>
    </hgroup>
    <div class="card"><BusinessForm saved={saved}/></div>
  </div>
}
