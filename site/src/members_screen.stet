// The directory of the circle's businesses.
import avatar { Avatar }
import locale
import text_search
import ../../src/directory { Listing }
import ./layout { Shell }
import ./parts { BusinessFacts }

view MembersScreen(edit search: Text = "") at "/members" in Shell {
  live listings = await Server.directory.list()
  live found = matching(@listings, @search)

  <title>"Members"</title>
  <header>
    <hgroup>
      <h1>"Members"</h1>
      <p>"{@listings.size.with_noun("business", "businesses")} in the circle"</p>
    </hgroup>
    <input
      type="search"
      aria-label="Search members"
      placeholder="Name or trade"
      value={edit @search}
    />
  </header>
  if @found.is_empty() {
    <p class="empty">
      if @listings.is_empty() {
        "Nobody has listed a business yet."
      } else {
        "No member matches that."
      }
    </p>
  }
  <ul class="cards">
    for listing in @found { <MemberCard listing={listing}/> }
  </ul>
}

fn matching(listings: [Listing], search: Str) -> List<Listing> {
  var found = listings.filter(it => {
    text_search.contains(
      "{it.name} {it.business.name} {it.business.trades.join(" ")}",
      search.trim(),
    )
  })

  locale.sort_by(edit found, it => it.business.name)
  found
}

view MemberCard(listing: Listing) {
  <li class="card">
    <div class="who">
      <Avatar name={listing.name}/>
      <div>
        <h3>{listing.business.name}</h3>
        <small>
          {listing.name} if listing.is_me { " (you)" }
        </small>
      </div>
    </div>
    <BusinessFacts listed={listing.business}/>
    if not listing.is_me {
      <footer>
        <a
          class="button"
          href="/refer?trade={listing.business.trades[0]}&to={listing.id}"
          aria-label="Refer a customer to {listing.name}"
        >
          "Refer a customer"
        </a>
      </footer>
    }
  </li>
}
