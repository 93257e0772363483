import test_tabs { css }
import server/scenarios
import ./business
import ./main { play }
import ./scenes { invited, joined, signed_in, trader }

with scenarios

test "an applicant describes their business, and is listed once they're admitted" with test_tabs {
  play(() => {
    (tab, bo) = (joined("ann").open_tab("/"), trader("bo", "Tiler"))
    tab.type("Business name", "Ann's Pipes")
    tab.click("Save business")
    expect tab.is_visible("Choose from one to five trades.")
    tab.type("Trades", "Plumber")
    tab.press_in("Trades", "enter")
    tab.click("Save business")
    expect tab.is_visible("Your application is with the chair")
    expect bo.send(Server.directory.trades()).is_empty()
    expect bo.open_tab("/members").texts(css(".cards h3")) == ["bo & Co"]

    desk = signed_in("chair").open_tab("/chair")
    expect desk.has_text(css(".applicant"), "Ann's Pipes")
    desk.click("Admit ann")
    members = bo.open_tab("/members")
    expect members.texts(css(".cards h3")) == ["Ann's Pipes", "bo & Co"]
    members.type("Search members", "plumb")
    expect members.texts(css(".cards h3")) == ["Ann's Pipes"]
  })
}

test "each trade that others offer is listed once, however it's spelled" {
  play(() => {
    ann = trader("ann", "Plumber")
    _ = (trader("bo", "Tiler"), trader("cy", "tiler "), trader("di", "baker"))
    expect ann.send(Server.directory.trades()) == ["baker", "Tiler"]
  })
}

test "two businesses may have the same name" {
  play(() => {
    (ann, bo) = (trader("ann", "Plumber"), invited("bo"))
    same = Business { name: "ann & Co", trades: ["Plumber"] }
    _ = bo.send(Server.directory.describe(Edit.of(none, some(same))))
    expect ann.send(Server.directory.list()).map(it => it.business) == [same, same]
  })
}

test "an applicant can't see who is in the circle" {
  play(() => {
    ann = joined("ann")
    expect ann.send(Server.directory.list()) fails e and e.kind is :forbidden
    expect ann.send(Server.directory.trades()) fails e and e.kind is :forbidden
  })
}

test "a member changes their business, and has to ask the chair about their name" with test_tabs {
  play(() => {
    tab = trader("ann", "Plumber").open_tab("/account")
    expect tab.texts(css(".own-name")) == ["ann"] and not tab.is_visible("Save name")
    expect tab.is_visible("To change your name, ask the chair.")
    tab.type("Business phone", "555 0101")
    tab.click("Save business")
    tab.click("Members")
    expect tab.has_text(css(".cards"), "ann (you)") and tab.is_visible("555 0101")
  })
}
