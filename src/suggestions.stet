// Whom to send a customer to.
import server/backend { User }
import ./access
import ./access { Viewer }
import ./balances { Balance, balance_with }
import ./business { Business, WantedTrade }
import ./state { State }

// `open` counts the viewer's referrals to them that have no outcome yet.
pub data Suggestion { balance: Balance, business: Business, open: Int }

export query for_trade(user: User, db: State, trade: WantedTrade) -> List<Suggestion> {
  claim succeeds == (db.people.row(user.id)?.standing == :admitted)
  claim if succeeds { result == suggest(db, access.viewer(db, user), trade) }

  suggest(db, access.viewer(db, user), trade)
}

pub fn suggest(db: State, viewer: Viewer, trade: WantedTrade) -> List<Suggestion> {
  // Nobody comes after someone who is owed less, and the debts that are shown are the saved ones.
  claim every i in 1..result.size { result[i - 1].balance.debt >= result[i].balance.debt }
  claim every it in result {
    it.balance.debt == owed(db, viewer.id, it.balance.partner_id)
  }

  // The sender picks by name and business, so those have to be the receiver's.
  claim every it in result {
    db.people.row(it.balance.partner_id)?.name == it.balance.partner
      and db.businesses.row(it.balance.partner_id) == it.business
  }

  // Just the other members in that trade are suggested, each of them once.
  claim result.all_distinct(it => it.balance.partner_id)
  claim every it in result { is_candidate(db, viewer.id, it.balance.partner_id, trade) }
  claim every id: Text {
    if is_candidate(db, viewer.id, id, trade) {
      any it in result { it.balance.partner_id == id }
    }
  }

  candidates =
    access.businesses(db, viewer).filter(((id, theirs)) => id != viewer.id and theirs.offers(trade))
  found = candidates.map(((id, theirs)) => Suggestion {
    balance: balance_with(db, viewer, id),
    business: theirs,
    open: count_open(db, viewer, id),
  })

  prove every id: Text {
    if is_candidate(db, viewer.id, id, trade) {
      any it in candidates { it.0 == id }
    }
  }

  prove every id: Text {
    if is_candidate(db, viewer.id, id, trade) {
      any it in found { it.balance.partner_id == id }
    }
  }

  // Among those who are owed the same, this spreads the work around.
  found.sorted_by(it => (-it.balance.debt, it.open, it.balance.partner[..]))
}

fn count_open(db: State, viewer: Viewer, receiver_id: Str) -> Int {
  access.referrals(db, viewer).count(it => it.receiver_id == receiver_id and it.status.is_open())
}

spec fn owed(db: State, debtor: Text, creditor: Text) -> Int {
  (db.wins.row((creditor, debtor)) else 0) - (db.wins.row((debtor, creditor)) else 0)
}

spec fn is_candidate(db: State, asker: Text, id: Text, trade: WantedTrade) -> Bool {
  id != asker
    and db.people.row(id)?.standing == :admitted
    and db.businesses.row(id) is some(theirs)
    and theirs.offers(trade)
}
