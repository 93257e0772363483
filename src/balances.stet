// Each pair's balance of won referrals.
import fields
import server/backend { User }
import ./access
import ./access { Viewer }
import ./state { State }

// How the viewer stands with a partner. `given` and `received` count only won referrals, and `debt`
// is how many the viewer owes, which is negative if they're owed.
pub data Balance { key partner_id: Text, partner: Text, given: Int, received: Int, debt: Int }

pub fn balance_with(db: State, viewer: Viewer, partner_id: Str) -> Balance {
  proved require if db.is_valid() { db.people.row(partner_id) is not none }
  claim result.partner_id == partner_id
  claim db.people.get(partner_id)?.name == result.partner
  claim result.given == (db.wins.get((viewer.id, partner_id)) else 0)
  claim result.received == (db.wins.get((partner_id, viewer.id)) else 0)
  claim result.debt == result.received - result.given

  given = access.wins(db, viewer, viewer.id, partner_id)
  received = access.wins(db, viewer, partner_id, viewer.id)
  Balance {
    partner_id,
    partner: access.name_of(db, viewer, partner_id),
    given,
    received,
    debt: received - given,
  }
}

// Two members are never both told that the other owes them, or shown different amounts. Nothing
// calls this, and `stet prove` proves it.
pub fn both_sides_agree(db: State, first: Viewer, second: Viewer) -> Bool {
  proved require db.people.has(first.id) and db.people.has(second.id)
  claim result

  balance_with(db, first, second.id).debt == -balance_with(db, second, first.id).debt
}

export query mine(user: User, db: State) -> List<Balance> {
  claim succeeds == (db.people.row(user.id)?.standing == :admitted)
  claim if succeeds { result == balances_of(db, access.viewer(db, user)) }

  balances_of(db, access.viewer(db, user))
}

// This has everyone with whom the viewer has had a won referral, even if they've since left. The
// largest debt is first.
pub fn balances_of(db: State, viewer: Viewer) -> List<Balance> {
  // Just those partners are listed, each of them once.
  claim every it in result { have_traded(db, viewer.id, it.partner_id) }
  claim every id: Text {
    if have_traded(db, viewer.id, id) {
      any it in result { it.partner_id == id }
    }
  }

  claim result.all_distinct(it => it.partner_id)

  // Each has their own name and the saved counts, and nobody comes after someone who is owed less.
  claim every it in result {
    db.people.row(it.partner_id)?.name == it.partner
      and it.given == won(db, viewer.id, it.partner_id)
      and it.received == won(db, it.partner_id, viewer.id)
      and it.debt == it.received - it.given
  }

  claim every i in 1..result.size { result[i - 1].debt >= result[i].debt }

  found = partners_of(db, viewer).keys().map(id => balance_with(db, viewer, id))
  found.sorted_by(it => (-it.debt, it.partner[..]))
}

fn partners_of(db: State, viewer: Viewer) -> Set<Text> {
  claim every id: Text { result.has(id) == have_traded(db, viewer.id, id) }

  pairs = access.pairs_with_wins(db, viewer)
  var partners = Set<Text>()
  for at, (sender_id, receiver_id) in pairs {
    invariant every id: Text {
      partners.has(id) == (pairs[..at].has((viewer.id, id)) or pairs[..at].has((id, viewer.id)))
    }

    if sender_id == viewer.id { partners.add(receiver_id) }
    if receiver_id == viewer.id { partners.add(sender_id) }
  }

  partners
}

// The debtor owes the creditor `debt` referrals. If they're level, either may be the creditor.
pub data Pair {
  creditor_id: Text,
  creditor: Text,
  creditor_gave: Int,
  debtor_id: Text,
  debtor: Text,
  debtor_gave: Int,
  debt: Int,
}

pub Pair is fields.Fields

// This has each pair once, and leaves out those who have had no won referral.
export query whole_circle(user: User, db: State) -> List<Pair> {
  claim succeeds == (db.people.row(user.id)?.standing == :admitted)
  claim if succeeds {
    every it in result { is_true_of_pair(db, it) }
  }

  claim if succeeds {
    every ids: (Text, Text) {
      if won(db, ids.0, ids.1) > 0 {
        any it in result { is_about(it, ids.0, ids.1) }
      }
    }
  }

  claim if succeeds {
    every i in 0..result.size {
      every j in 0..i {
        not is_about(result[i], result[j].creditor_id, result[j].debtor_id)
      }
    }
  }

  viewer = access.viewer(db, user)
  creditors_first(db, viewer).map(((creditor_id, debtor_id)) => {
    gave = access.wins(db, viewer, creditor_id, debtor_id)
    got = access.wins(db, viewer, debtor_id, creditor_id)
    Pair {
      creditor_id,
      creditor: access.name_of(db, viewer, creditor_id),
      creditor_gave: gave,
      debtor_id,
      debtor: access.name_of(db, viewer, debtor_id),
      debtor_gave: got,
      debt: gave - got,
    }
  })
}

// A pair may have a count in each direction, and this keeps just one of those.
fn creditors_first(db: State, viewer: Viewer) -> List<(Text, Text)> {
  claim result.all_distinct(ids => ids)
  claim every ids in result { have_traded(db, ids.0, ids.1) and is_ahead(db, ids.0, ids.1) }

  claim every ids: (Text, Text) {
    if won(db, ids.0, ids.1) > 0 and is_ahead(db, ids.0, ids.1) { result.has(ids) }
  }

  access.pairs_with_wins(db, viewer).filter(((first, second)) => {
    (gave, got) = (access.wins(db, viewer, first, second), access.wins(db, viewer, second, first))
    gave > got or (gave == got and first <= second)
  })
}

// ## What the claims above mean

spec fn won(db: State, sender_id: Text, receiver_id: Text) -> Int {
  db.wins.row((sender_id, receiver_id)) else 0
}

spec fn have_traded(db: State, first: Text, second: Text) -> Bool {
  db.wins.row((first, second)) is not none or db.wins.row((second, first)) is not none
}

spec fn is_ahead(db: State, first: Text, second: Text) -> Bool {
  lead = won(db, first, second) - won(db, second, first)
  lead > 0 or (lead == 0 and first <= second)
}

spec fn is_about(pair: Pair, first: Text, second: Text) -> Bool {
  (pair.creditor_id == first and pair.debtor_id == second)
    or (pair.creditor_id == second and pair.debtor_id == first)
}

spec fn is_true_of_pair(db: State, pair: Pair) -> Bool {
  have_traded(db, pair.creditor_id, pair.debtor_id)
    and db.people.row(pair.creditor_id)?.name == pair.creditor
    and db.people.row(pair.debtor_id)?.name == pair.debtor
    and pair.creditor_gave == won(db, pair.creditor_id, pair.debtor_id)
    and pair.debtor_gave == won(db, pair.debtor_id, pair.creditor_id)
    and pair.debt == pair.creditor_gave - pair.debtor_gave
    and pair.debt >= 0
}
