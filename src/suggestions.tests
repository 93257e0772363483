import calls { Seen }
import server/scenarios { TestClient }
import ./account { signed_in }
import ./balances { win }
import ./directory { trader }
import ./main { play }
import ./people
import ./sending { refer }

with scenarios

fn tilers(member: TestClient) -> List<Text> {
  member.send(Server.suggestions.for_trade("tiler"))
    .map(it => "{it.balance.partner} {it.balance.debt}")
}

test "the largest debt is first, and only other members in that trade are suggested" {
  play(() => {
    (ann, bo, cy) = (trader("ann", "Tiler"), trader("bo", "Tiler"), trader("cy", "Tiler"))
    (di, _, roofer) = (trader("di", "Tiler"), trader("ed", "Tiler"), trader("flo", "Roofer"))
    win(ann, bo, 1)
    win(cy, ann, 3)  // Cy has sent Ann the most, but has had most of them repaid.
    win(ann, cy, 2)
    win(di, ann, 2)
    win(roofer, ann, 4)
    expect tilers(ann.0) == ["di 2", "cy 1", "ed 0", "bo -1"]

    signed_in("chair").send(Server.people.remove(di.1, Seen.of(:admitted)))
    expect tilers(ann.0) == ["cy 1", "ed 0", "bo -1"]
    expect ann.0.send(Server.suggestions.for_trade(each("", "Baker"))).is_empty()
  })
}

test "a tie goes to whoever has fewer open referrals from you, but those never outweigh a debt" {
  play(() => {
    (ann, cy, bo) = (trader("ann", "Plumber"), trader("cy", "Tiler"), trader("bo", "Tiler"))
    _ = refer(bo.0, ann.1, "Plumber")
    expect tilers(ann.0) == ["bo 0", "cy 0"]
    _ = refer(ann.0, bo.1, "Tiler")
    expect tilers(ann.0) == ["cy 0", "bo 0"]
    win(ann, cy, 1)
    expect tilers(ann.0) == ["bo 0", "cy -1"]
  })
}
