// Who may change a name, and what it may be.
import calls { Edit, Seen }
import tasks
import test_tabs { BrowserTab, css }
import server/scenarios { anonymous, checkpoint, wait }
import ./account
import ./business { Business }
import ./directory
import ./main { play }
import ./people
import ./referrals
import ./scenes {
  Actor, admit, ann_and_bo, debts_of, invited, joined, mail_to, make_chair, move_through, refer,
  remove, removing, seen_as, signed_in, trader,
}
import ./state { Standing, UserName }
import ./suggestions

with scenarios

fn tilers_for(member: Actor) -> List<Text> {
  member.send(Server.suggestions.for_trade("Tiler"))
    .map(it => "{it.balance.partner}, {it.business.name}")
}

test "a member can rename their business, but not themselves" {
  play(() => {
    (ann, _) = ann_and_bo()
    cy = trader("cy", "Tiler")
    expect cy.send(Server.account.rename(Edit.of("cy", "bo"))) fails e and e.kind is :forbidden

    floors = Business { name: "Cy's Floors", trades: ["Tiler"] }
    _ = cy.send(
      Server.directory.describe(Edit.of(cy.send(Server.directory.my_business()), some(floors)))
    )
    expect tilers_for(ann) == ["bo, bo & Co", "cy, Cy's Floors"]
  })
}

test "an applicant renames themselves, even after being turned down" with test_tabs {
  play(() => {
    (ed, chair) = (joined("ed"), signed_in("chair"))
    if each(false, true) {
      chair.send(Server.people.turn_down(ed.id, Seen.of(:applied)))
    }

    tab = ed.open_tab("/account")
    tab.type("Name", "Ed Lee")
    tab.click("Save name")
    expect ed.send(Server.account.me()).name == "Ed Lee"
  })
}

// ## The chair's renames

fn type_new_name(desk: BrowserTab, shown: Str, name: Str) {
  for label in ["Manage {shown}", "Rename"] { desk.click(label) }
  desk.type("New name", name)
}

test "a new name shows wherever the old one did, and nothing else changes" with test_tabs {
  play(() => {
    (ann, bo) = ann_and_bo()
    ids = ["Mrs Patel", "Mr Quinn"].map(name => refer(ann, bo, "Tiler", name: name))
    for id in ids { move_through(bo, id, [:accepted, :won]) }

    desk = signed_in("chair").open_tab("/chair/people")
    type_new_name(desk, "bo", "Bo Lind")
    desk.click("Save name")
    expect desk.is_visible("Manage Bo Lind") and not desk.is_visible("Save name")

    expect debts_of(ann) == ["Bo Lind -2"]
    expect tilers_for(ann) == ["Bo Lind, bo & Co"]
    for id in ids {
      expect ann.send(Server.referrals.one(id)).history.map(it => it.author)
        == ["ann", "Bo Lind", "Bo Lind"]
    }

    for client in [bo, signed_in("bo")] {
      expect client.send(Server.account.me()).name == "Bo Lind"
    }
  })
}

test "the first chair renames themselves" with test_tabs {
  play(() => {
    desk = signed_in("chair").open_tab("/account")
    for label in ["the list of people", "Manage The chair"] { desk.click(label) }
    expect desk.texts(css("[role=menuitem]")) == ["Rename"]
    desk.click("Rename")
    desk.type("New name", "Dee Marsh")
    for label in ["Save name", "Your account"] { desk.click(label) }
    expect desk.texts(css(".own-name")) == ["Dee Marsh"]
  })
}

test "the chair renames someone who is invited or removed, even to a name in use" with test_tabs {
  play(() => {
    (_, cy, chair) = (invited("bo"), invited("cy"), signed_in("chair"))
    remove(cy)
    _ = (chair.send(Server.people.invite("di", "di@example.com")), joined("ed"))

    desk = chair.open_tab("/chair/people")
    for name in ["cy", "di"] {
      type_new_name(desk, name, "bo")
      desk.click("Save name")
    }

    expect desk.count("Manage bo") == 3
    expect desk.texts(css("td .badge")) == ["Member", "Removed", "Invited", "Applicant", "Chair"]
    desk.click("Manage ed")
    expect not desk.is_visible("Rename")
  })
}

test "a chair's rename is refused if another has just changed the name" with test_tabs {
  play(() => {
    (ann, bo, chair) = (invited("ann"), invited("bo"), signed_in("chair"))
    make_chair(ann)
    (first, second) = (chair.open_tab("/chair/people"), ann.open_tab("/chair/people"))
    type_new_name(first, "bo", "Bo Lind")
    type_new_name(second, "bo", "Bo Lund")

    // The second save is either on its way already, or made once that page has had the news.
    if each(false, true) {
      second.set_network(:late_request(3s))
      second.click("Save name")
      first.click("Save name")
      wait(15s)
    } else {
      first.click("Save name")
      wait(15s)
      second.click("Save name")
    }

    expect bo.send(Server.account.me()).name == "Bo Lind"
    expect second.has_text(css("dialog form"), "This changed to “Bo Lind” while you were editing.")
  })
}

test "when two chairs rename someone at once, just one of them does" {
  play(() => {
    simulate(only: [], () => {
      (ann, bo, chair) = (invited("ann"), invited("bo"), signed_in("chair"))
      make_chair(ann)
      both = [
        chair.new_call(Server.people.rename(bo.id, Edit.of("bo", "Bo Lind"))),
        ann.new_call(Server.people.rename(bo.id, Edit.of("bo", "Bo Lund"))),
      ]
      saved = tasks.map_index(2, i => both[i].send()).map(it => it.status() == 200)
      expect saved[0] != saved[1]
      expect bo.send(Server.account.me()).name == if saved[0] { "Bo Lind" } else { "Bo Lund" }
    })
  })
}

// ## Admissions

fn click_admit(desk: BrowserTab, name: Str) {
  if desk.address() == "/chair" { return desk.click("Admit {name}") }
  for label in ["Manage {name}", "Admit to the circle"] { desk.click(label) }
}

test "an applicant is only admitted under the name that the chair saw" with test_tabs {
  play(() => {
    (ed, desk) = (joined("ed"), signed_in("chair").open_tab(each("/chair", "/chair/people")))
    since = checkpoint()
    desk.set_network(:late_request(3s))
    click_admit(desk, "ed")
    _ = ed.send(Server.account.rename(Edit.of("ed", "Bo")))
    expect mail_to("ed", since).is_empty()
    expect ed.send(Server.account.me()).standing is :applied
    expect desk.is_visible("Their name has changed. Take another look.")

    click_admit(desk, "Bo")
    expect mail_to("ed", since).size == 1
    expect ed.send(Server.account.rename(Edit.of("Bo", "ed"))) fails e and e.kind is :forbidden
    expect ed.open_tab("/").is_visible("Hello, Bo")
  })
}

test "a name that changes under the chair's eyes stops their next press" with test_tabs {
  play(() => {
    (ed, desk) = (joined("ed"), signed_in("chair").open_tab(each("/chair", "/chair/people")))
    _ = ed.send(Server.account.rename(Edit.of("ed", "Zed")))
    wait(15s)
    click_admit(desk, "Zed")
    expect ed.send(Server.account.me()).standing is :applied
    click_admit(desk, "Zed")
    expect ed.send(Server.account.me()).standing is :admitted
  })
}

test "an invitation can't rename or admit someone who has signed in or been removed" {
  play(() => {
    (_, _, cy, chair) = (joined("ed"), invited("bo"), invited("cy"), signed_in("chair"))
    di_id = chair.send(Server.people.invite("di", "di@example.com"))
    for id in [cy.id, di_id] { chair.send(removing(id)) }

    before = chair.send(Server.people.list())
    for name in ["ed", "bo", "cy", "di"] {
      expect chair.send(Server.people.invite("Ann", "{name}@example.com")) fails e
        and e.kind is :invalid
    }

    expect chair.send(Server.people.list()) == before
  })
}

// ## What a name may be

// Gives the name in an application, an invitation, an applicant's rename and a chair's rename, and
// returns each reply's status.
fn give_everywhere(name: UserName) -> List<Int> {
  (ed, bo, chair) = (joined("ed"), invited("bo"), signed_in("chair"))
  [
    anonymous().post_call(Server.account.join(name, "cy@example.com", "a-password", none)),
    chair.post_call(Server.people.invite(name, "di@example.com")),
    ed.post_call(Server.account.rename(Edit.of("ed", name))),
    chair.post_call(Server.people.rename(bo.id, Edit.of("bo", name))),
  ].map(it => it.status())
}

test "a name with a line break or another control character is refused everywhere" {
  between =
    each("\n\n", "\r", "\t", "\u{0}", "\u{7f}", "\u{85}", "\u{2028}", "\u{2029}", "\u{202e}")
  play(() => {
    expect give_everywhere("Your fee is overdue.{between}Ann") == [400, 400, 400, 400]
  })
}

test "each form shows why a name was refused" with test_tabs {
  play(() => {
    (visitor, applicant) = (test_tabs.open_tab("/"), joined("ed").open_tab("/account"))
    visitor.click("Apply to join")
    visitor.type("Email", "cy@example.com")
    visitor.type("Password", "a-password")
    expect_name_refused(visitor, "Name", "Join")
    expect_name_refused(applicant, "Name", "Save name")

    desk = signed_in("chair").open_tab("/chair/people")
    for label in ["Manage The chair", "Rename"] { desk.click(label) }
    expect_name_refused(desk, "New name", "Save name")
    for label in ["Cancel", "Invite someone"] { desk.click(label) }
    desk.type("Their email", "di@example.com")
    expect_name_refused(desk, "Their name", "Send invitation")
  })
}

fn expect_name_refused(tab: BrowserTab, field: Str, button: Str) {
  tab.type(field, "Ann\tLee")
  tab.click(button)
  expect tab.screen().contains("Enter a name of one line, with no control characters.")
}

test "a name may have accents, punctuation and the joiners that some scripts need" {
  name = each("Zoë O'Neil-Ångström", "علی\u{200c}رضا")
  play(() => { expect give_everywhere(name) == [200, 200, 200, 200] })
}

// ## Against a plain model
// It's written from NOTES.md, and follows Ed. A step gives the name on the screen that it comes
// from.

type Alias = ed | bo

type Step =
  | rename_self(shown: Alias, to: Alias)
  | rename(shown: Alias, to: Alias)
  | admit(shown: Alias)
  | turn_down
  | remove

type Steps = List<Step> where 8 <= it.size <= 24

test "a person's name and standing follow a plain model" (steps: Steps) {
  play(() => {
    var ed = joined("ed"), name = Alias.ed, standing = Standing.applied, has_been_in = false
    chair = signed_in("chair")
    id = ed.id
    for step in steps {
      match step {
        :rename_self(shown, to) => {
          attempt(ed, Server.account.rename(Edit.of(shown.name, to.name)))
          attempt(ed, Server.people.rename(id, Edit.of(shown.name, to.name)))
          if shown == name and not has_been_in { name = to }
        }
        :rename(shown, to) => {
          attempt(chair, Server.people.rename(id, Edit.of(shown.name, to.name)))
          if shown == name and has_been_in { name = to }
        }
        :admit(shown) => {
          attempt(chair, Server.people.admit(id, seen_as(shown.name, standing)))
          if shown == name {
            (ed, standing, has_been_in) = (signed_in("ed"), :admitted, true)
          }
        }
        :turn_down => {
          attempt(chair, Server.people.turn_down(id, Seen.of(standing)))
          if standing is :applied { standing = :turned_down }
        }
        :remove => {
          attempt(chair, Server.people.remove(id, Seen.of(standing)))
          if standing is :admitted { standing = :removed }
        }
      }

      listed = chair.send(Server.people.list()).filter(it => it.id == id)
      expect listed.map(it => (it.name, it.standing)) == [(name.name, standing)]
    }
  })
}

fn attempt<R: Owned>(client: Actor, call: calls.ExportCall<R>) {
  expect client.post_call(call).status() < 500
}
