// A user's own account.
import editing { Draft }
import widgets/toasts
import ../../src/account
import ../../src/business { Business }
import ../../src/directory
import ../../src/state { UserName }
import ./business_form { BusinessForm }
import ./layout { Field, Shell }

view AccountScreen() at "/account" in Shell {
  live me = await Server.account.me()
  live my_business = await Server.directory.my_business()

  <title>"Your account"</title>
  <h1>"Your account"</h1>
  <section class="form-width">
    <h2>"You"</h2>
    if @me.may_rename {
      <NameForm name={@me.name}/>
    } else {
      <p class="own-name"><strong>{@me.name}</strong></p>
      <p class="muted">
        if @me.is_chair {
          "As a chair, you change names in " <a href="/chair/people">"the list of people"</a> "."
        } else {
          "To change your name, ask the chair."
        }
      </p>
    }
  </section>
  if @me.standing is :admitted { <BusinessSection saved={@my_business}/> }
  <section class="form-width"><h2>"Your password"</h2><PasswordForm/></section>
}

view NameForm(name: UserName) {
  var draft = Draft.of(name)

  <form
    edits={edit @draft}
    key={1}
    on.submit={
      await Server.account.rename(form)
      toasts.show("Your name has been saved.", kind: :success)
    }
  >
    <Field label="Name" value={edit @draft} required autocomplete="name"/>
    <footer><button>"Save name"</button></footer>
  </form>
}

// An applicant has this form on their first screen instead, without the circle's trades.
view BusinessSection(saved: Business?) {
  live circle_trades = Server.directory.trades()

  <section class="form-width">
    <h2>"Your business"</h2>
    <BusinessForm saved={saved} circle_trades={@circle_trades else []}/>
  </section>
}

view PasswordForm() {
  var is_changed = false

  <form
    on.submit={
      @is_changed = false
      await Server.account.change_password(form)
      form.reset()
      @is_changed = true
    }
  >
    <Field
      label="Current password"
      name="old_password"
      type="password"
      required
      autocomplete="current-password"
    />
    <Field
      label="New password"
      name="new_password"
      type="password"
      required
      autocomplete="new-password"
    />
    <footer><button>"Change password"</button></footer>
    <p role="status">
      if @is_changed { "Your password has been changed." }
    </p>
  </form>
}
