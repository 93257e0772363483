// The circle's members and their businesses.
import calls { Edit }
import server/backend { User }
import ./access
import ./business { Business, Trade, trade_key }
import ./state { State }

pub data Listing { key id: Text, name: Text, business: Business, is_me: Bool }

export query list(user: User, db: State) -> List<Listing> {
  viewer = access.viewer(db, user)
  access.businesses(db, viewer).map(((id, listed)) => Listing {
    id,
    name: access.name_of(db, viewer, id),
    business: listed,
    is_me: id == viewer.id,
  })
}

// Each trade that another member offers, spelled as the first of them spells it.
export query trades(user: User, db: State) -> List<Trade> {
  viewer = access.viewer(db, user)
  var spellings = Map<Text, Trade>()
  for (id, listed) in access.businesses(db, viewer) {
    if id == viewer.id { continue }
    for trade in listed.trades { _ = spellings.get_or_insert(trade_key(trade), trade) }
  }

  spellings.values().sorted_by(trade => trade_key(trade))
}

export query my_business(user: User, db: State) -> Business? { access.own_business(db, user) }

// An applicant may call this too, since the chair decides by it.
// allow(mass-assignment): its owner may set every field of a Business.
export mutation describe(user: User, edit db: State, change: Edit<Business?>) -> Business? {
  described = change.over(access.own_business(db, user))
    else fail calls.invalid("Give your business a name and a trade.")
  db.businesses.put(user.id, described)
  described
}
