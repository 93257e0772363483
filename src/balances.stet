// Each pair's balance of won referrals.
import fields
import server/backend { User }
import ./access
import ./access { Viewer }
import ./state { State }

// How the viewer stands with a partner. `given` and `received` count only won referrals, and `debt`
// is how many the viewer owes, which is negative if they're owed.
pub data Balance { key partner_id: Text, partner: Text, given: Int, received: Int, debt: Int }

pub fn balance_with(db: State, viewer: Viewer, partner_id: Str) -> Balance {
  claim result.partner_id == partner_id
  claim result.given == (db.wins.get((viewer.id, partner_id)) else 0)
  claim result.received == (db.wins.get((partner_id, viewer.id)) else 0)
  claim result.debt == result.received - result.given

  given = access.wins(db, viewer, viewer.id, partner_id)
  received = access.wins(db, viewer, partner_id, viewer.id)
  Balance {
    partner_id,
    partner: access.name_of(db, viewer, partner_id),
    given,
    received,
    debt: received - given,
  }
}

// Two members are never both told that the other owes them, or shown different amounts. Nothing
// calls this, and `stet prove` proves it.
pub fn both_sides_agree(db: State, first: Viewer, second: Viewer) -> Bool {
  claim result

  balance_with(db, first, second.id).debt == -balance_with(db, second, first.id).debt
}

export query mine(user: User, db: State) -> List<Balance> {
  balances_of(db, access.viewer(db, user))
}

// This has everyone with whom the viewer has had a won referral, even if they've since left. The
// largest debt is first.
pub fn balances_of(db: State, viewer: Viewer) -> List<Balance> {
  var partners = Set<Text>()
  for (sender_id, receiver_id) in access.pairs_with_wins(db, viewer) {
    if sender_id == viewer.id { partners.add(receiver_id) }
    if receiver_id == viewer.id { partners.add(sender_id) }
  }

  var found = List<Balance>()
  for id in partners { found.push(balance_with(db, viewer, id)) }
  found.sorted_by(it => (-it.debt, it.partner[..]))
}

// The debtor owes the creditor `debt` referrals. If they're level, either may be the creditor.
pub data Pair {
  key id: Text,
  creditor: Text,
  creditor_gave: Int,
  debtor: Text,
  debtor_gave: Int,
  debt: Int,
}

pub Pair is fields.Fields

// This has each pair once, and leaves out those who have had no won referral.
export query whole_circle(user: User, db: State) -> List<Pair> {
  viewer = access.viewer(db, user)
  access.pairs_with_wins(db, viewer).filter_map(((first, second)) => {
    (gave, got) = (access.wins(db, viewer, first, second), access.wins(db, viewer, second, first))
    if gave < got or (gave == got and first > second) { return none }
    some(Pair {
      id: "{first} {second}",
      creditor: access.name_of(db, viewer, first),
      creditor_gave: gave,
      debtor: access.name_of(db, viewer, second),
      debtor_gave: got,
      debt: gave - got,
    })
  })
}
