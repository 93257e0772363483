// The fields for a customer's details.
import editing { Draft }
import unicode
import ../../src/customer { Customer }
import ../../src/sending
import ./layout { PrivateField, PrivateText }

// These are someone else's details, so they're kept out of the browser's autofill and its storage.
pub view CustomerFields(edit details: Draft<Customer>) {
  <PrivateField label="Customer's name" value={edit @details.name} required/>
  <div class="columns field-pair">
    <PrivateField label="Phone" type="tel" value={edit @details.phone}/>
    // With type="email", a browser would refuse addresses that the server takes.
    <PrivateField
      label="Email"
      inputmode="email"
      autocapitalize="none"
      value={edit @details.email}
    />
  </div>
  <div>
    <label>
      "What they need"
      <PrivateText rows="3" value={edit @details.job} required/>
    </label>
  </div>
}

// A phone's keyboard adds a space after an address. Call this before `form` is read.
pub fn trim_email(edit details: Draft<Customer>) {
  typed = Text(details.email.text())
  editing.enter(edit details.email, unicode.trim(typed))
}

pub view CorrectionForm(id: Text, saved: Customer, on.close) {
  var draft = Draft.of(saved)

  <form
    class="card"
    edits={edit @draft}
    key={id}
    on.submit={
      trim_email(edit @draft)
      await Server.sending.correct(id, form)
      on.close()
    }
  >
    <CustomerFields details={edit @draft}/>
    <footer>
      <button type="button" on.click={on.close()}>"Cancel"</button>
      <button class="primary">"Save"</button>
    </footer>
  </form>
}
