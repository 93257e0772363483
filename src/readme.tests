// The steps under "Trying it" in README.md.
import test_tabs { BrowserTab, css, open_tab }
import server/scenarios { Checkpoint, checkpoint }
import ./main { play }
import ./scenes { mailed_code, sign_in_by_form }

fn accept_invitation(tab: BrowserTab, name: Str, since: Checkpoint) {
  tab.visit("/reset#{mailed_code(name, since)}")
  tab.type("Password", "a-password")
  for label in ["Set password", "Sign in with it"] { tab.click(label) }
  sign_in_by_form(tab, name, "a-password")
}

fn switch_to(tab: BrowserTab, name: Str) {
  tab.click("Sign out")
  sign_in_by_form(tab, name, "a-password")
}

test "a new book gets to two members, a referral, a win and the balance" with scenarios, test_tabs {
  play(() => {
    (tab, since) = (open_tab("/"), checkpoint())
    sign_in_by_form(tab, "chair", "a-password")
    for label in ["Chair", "Manage people"] { tab.click(label) }
    for (name, email) in [("Ann", "ann@example.com"), ("Bo", "bo@example.com")] {
      tab.click("Invite someone")
      tab.type("Their name", name)
      tab.type("Their email", email)
      tab.click("Send invitation")
    }

    accept_invitation(tab, "bo", since)
    tab.click("List your business")
    tab.type("Business name", "Bo's Tiles")
    tab.type("Trades", "Tiler")
    tab.press_in("Trades", "enter")
    tab.click("Save business")

    accept_invitation(tab, "ann", since)
    for label in ["Refer a customer", "Tiler"] { tab.click(label) }
    tab.click(css(".suggestion input"))
    tab.type("Customer's name", "Mrs Patel")
    tab.type("Phone", "555 0142")
    tab.type("What they need", "Retile the bathroom")
    for label in ["They're happy for me to pass this on", "Send referral"] { tab.click(label) }

    switch_to(tab, "bo")
    for label in ["Mrs Patel", "Accept", "It became paid work", "Confirm the win", "Balances"] {
      tab.click(label)
    }

    expect tab.texts(css(".seesaws :is(strong, .badge)")) == ["Ann", "You owe 1"]
    switch_to(tab, "ann")
    tab.click("Balances")
    expect tab.texts(css(".seesaws :is(strong, .badge)")) == ["Bo", "Owes you 1"]
  })
}
