// Who may change a name, and what it may be.
import calls { Edit, Seen }
import test_tabs
import server/scenarios { TestClient }
import ./account { joined, signed_in }
import ./business { Business }
import ./directory { trader }
import ./main { play }
import ./people { id_of }
import ./suggestions

with scenarios

fn tilers_for(member: TestClient) -> List<Text> {
  member.send(Server.suggestions.for_trade("Tiler"))
    .map(it => "{it.balance.partner}, {it.business.name}")
}

test "a member can rename their business, but not themselves" {
  play(() => {
    ((ann, _), _, (cy, _)) =
      (trader("ann", "Plumber"), trader("bo", "Tiler"), trader("cy", "Tiler"))
    expect cy.send(Server.account.rename(Edit.of("cy", "bo"))) fails e and e.kind is :forbidden

    floors = Business { name: "Cy's Floors", trades: ["Tiler"] }
    _ = cy.send(
      Server.directory.describe(Edit.of(cy.send(Server.directory.my_business()), some(floors)))
    )
    expect tilers_for(ann) == ["bo, bo & Co", "cy, Cy's Floors"]
  })
}

test "an applicant renames themselves, even after being turned down" with test_tabs {
  play(() => {
    (ed, chair) = (joined("ed"), signed_in("chair"))
    if each(false, true) {
      chair.send(Server.people.turn_down(id_of(chair, "ed"), Seen.of(:applied)))
    }

    tab = ed.open_tab("/account")
    tab.type("Name", "Ed Lee")
    tab.click("Save name")
    expect ed.send(Server.account.me()).name == "Ed Lee"
  })
}
