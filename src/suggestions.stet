// Whom to send a customer to.
import server/backend { Now, User }
import ./access
import ./access { Viewer }
import ./balances { Balance, balance_with }
import ./business { Business, WantedTrade }
import ./state { State }

// `open` counts the viewer's referrals to them that have no outcome yet, and `late` those that
// are late.
pub data Suggestion { balance: Balance, business: Business, open: Int, late: Int }

export query for_trade(user: User, db: State, now: Now, trade: WantedTrade) -> List<Suggestion> {
  claim succeeds == (db.people.row(user.id)?.standing == :admitted)
  claim if succeeds { result == suggest(db, access.viewer(db, user), trade, now) }

  suggest(db, access.viewer(db, user), trade, now)
}

pub fn suggest(db: State, viewer: Viewer, trade: WantedTrade, now: Moment) -> List<Suggestion> {
  // Nobody comes after someone who is owed less, and the debts that are shown are the saved ones.
  claim every i in 1..result.size { result[i - 1].balance.debt >= result[i].balance.debt }
  claim every it in result {
    it.balance.debt == owed(db, viewer.id, it.balance.partner_id)
  }

  // Of two who are owed the same, the one with fewer late referrals comes first.
  claim every i in 1..result.size {
    result[i - 1].balance.debt > result[i].balance.debt or result[i - 1].late <= result[i].late
  }

  // The sender picks by name and business, so those have to be the receiver's.
  claim every it in result {
    db.people.row(it.balance.partner_id)?.name == it.balance.partner
      and db.businesses.row(it.balance.partner_id) == it.business
  }

  // Just the other members in that trade are suggested, each of them once.
  claim result.all_distinct(it => it.balance.partner_id)
  claim every it in result { is_candidate(db, viewer.id, it.balance.partner_id, trade) }
  claim every id: Text {
    if is_candidate(db, viewer.id, id, trade) {
      any it in result { it.balance.partner_id == id }
    }
  }

  candidates =
    access.businesses(db, viewer).filter(((id, theirs)) => id != viewer.id and theirs.offers(trade))
  still_open = access.referrals(db, viewer).filter(it => it.status.is_open())
  found = candidates.map(((id, theirs)) => Suggestion {
    balance: balance_with(db, viewer, id),
    business: theirs,
    open: still_open.count(it => it.receiver_id == id),
    late: still_open.count(it => it.receiver_id == id and it.is_late(now)),
  })

  prove every id: Text {
    if is_candidate(db, viewer.id, id, trade) {
      any it in candidates { it.0 == id }
    }
  }

  prove every id: Text {
    if is_candidate(db, viewer.id, id, trade) {
      any it in found { it.balance.partner_id == id }
    }
  }

  // Among those who are owed the same, this spreads the work around.
  found.sorted_by(it => (-it.balance.debt, it.late, it.open, it.balance.partner[..]))
}

spec fn owed(db: State, debtor: Text, creditor: Text) -> Int {
  (db.wins.row((creditor, debtor)) else 0) - (db.wins.row((debtor, creditor)) else 0)
}

spec fn is_candidate(db: State, asker: Text, id: Text, trade: WantedTrade) -> Bool {
  id != asker
    and db.people.row(id)?.standing == :admitted
    and db.businesses.row(id) is some(theirs)
    and theirs.offers(trade)
}
