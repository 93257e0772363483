// Who may change a name, and what it may be.
import calls { Edit }
import server/scenarios { TestClient }
import ./account
import ./business { Business }
import ./directory { trader }
import ./main { play }
import ./suggestions

with scenarios

fn tilers_for(member: TestClient) -> List<Text> {
  member.send(Server.suggestions.for_trade("Tiler"))
    .map(it => "{it.balance.partner}, {it.business.name}")
}

test "a member can rename their business, but not themselves" {
  play(() => {
    ((ann, _), _, (cy, _)) =
      (trader("ann", "Plumber"), trader("bo", "Tiler"), trader("cy", "Tiler"))
    expect cy.send(Server.account.rename(Edit.of("cy", "bo"))) fails e and e.kind is :forbidden

    floors = Business { name: "Cy's Floors", trades: ["Tiler"] }
    _ = cy.send(
      Server.directory.describe(Edit.of(cy.send(Server.directory.my_business()), some(floors)))
    )
    expect tilers_for(ann) == ["bo, bo & Co", "cy, Cy's Floors"]
  })
}
