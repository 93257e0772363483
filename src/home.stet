// What a member sees first.
import server/backend { Now, User }
import ./access
import ./access { Viewer }
import ./balances
import ./balances { Balance }
import ./referrals
import ./referrals { HistoryLine, Summary }
import ./state { State }

// The last thing that happened to a referral, if the other side did it.
pub data News { key referral_id: Text, customer: Text, line: HistoryLine }

// In each list of referrals, the one that has waited longest is first.
pub data Overview {
  to_answer: List<Summary>,
  to_settle: List<Summary>,
  sent: List<Summary>,
  balances: List<Balance>,
  news: List<News>,
}

const max_news = 5

// Someone who hasn't been admitted gets none and not a refusal, since they have a first screen too.
export query overview(user: User, db: State, now: Now) -> Overview? {
  viewer = access.viewer(db, user) catch _ { return none }
  book = referrals.book_of(db, viewer, now)
  Overview {
    to_answer: book.filter(it => it.side is :receiver and it.status is :unanswered),
    to_settle: book.filter(it => it.side is :receiver and it.status is :accepted),
    sent: book.filter(it => it.side is :sender and it.status.is_open()),
    balances: balances.balances_of(db, viewer),
    news: latest_news(db, viewer, book),
  }
}

fn latest_news(db: State, viewer: Viewer, book: [Summary]) -> List<News> {
  newest(book.map(summary => news_of(db, viewer, summary)))
}

fn newest(found: [News?]) -> List<News> {
  var news = found.filter_map(it => it)
  news.sort_by(it => it.line.at)
  news.reverse()
  news.truncate(max_news)
  news
}

pub fn news_of(db: State, viewer: Viewer, summary: Summary) -> News? {
  claim if db.is_valid() { succeeds == db.is_party(viewer.id, summary.id) }

  last = try access.last_entry(db, viewer, summary.id)

  // A new referral is already at the top of the screen.
  if last.author_id == viewer.id or last.event is :moved(:unanswered) { return none }
  News {
    referral_id: summary.id,
    customer: summary.customer.name,
    line: HistoryLine(db, viewer, last),
  }
}
