// A member's first screen: what's waiting for them, whom they owe, and what has just happened.
import icons { Icon }
import widgets/relative_time { RelativeTime }
import ../../src/account { Me }
import ../../src/balances { Balance }
import ../../src/home { News, Overview }
import ../../src/referrals { Summary }
import ./chair_screen { DeskNotice }
import ./history { deed }
import ./parts { DebtBadge, DueDate, StatusBadge }

pub view MemberHome(me: Me, overview: Overview, is_listed: Bool) {
  <header>
    <h1>"Hello, {me.name}"</h1>
    <a class="button primary" href="/refer"><Icon name={icons.send}/>"Refer a customer"</a>
  </header>
  if not is_listed {
    <div class="next-step">
      <p>"Nobody can refer a customer to you until you've listed your business."</p>
      <a class="button" href="/account">"List your business"</a>
    </div>
  }
  if me.is_chair { <DeskNotice/> }
  <Totals balances={overview.balances}/>
  <div class="overview">
    <div class="stack sections">
      <Queue
        id="to-answer"
        title="Waiting for your answer"
        referrals={overview.to_answer}
        empty="You've answered everything."
      />
      <Queue
        id="to-settle"
        title="Waiting for you to record the outcome"
        referrals={overview.to_settle}
        empty="The referrals that you accept will be listed here."
      />
      <Queue
        id="sent"
        title="Sent by you, and still open"
        referrals={overview.sent}
        empty="Know someone who needs a job done? Refer them."
      />
    </div>
    <div class="stack sections">
      <Debts debts={overview.balances.filter(it => it.debt > 0)}/>
      <Latest news={overview.news}/>
    </div>
  </div>
}

view Totals(balances: List<Balance>) {
  <dl class="stats">
    <div><dt>"Paid jobs given"</dt><dd>"{balances.sum(it => it.given)}"</dd></div>
    <div><dt>"Paid jobs received"</dt><dd>"{balances.sum(it => it.received)}"</dd></div>
    <div><dt>"You owe"</dt><dd>"{balances.sum(it => max(it.debt, 0))}"</dd></div>
    <div><dt>"You're owed"</dt><dd>"{balances.sum(it => max(-it.debt, 0))}"</dd></div>
  </dl>
}

view Queue(title: Str, referrals: List<Summary>, empty: Str, ...section) {
  <section ...>
    <h2>{title}</h2>
    if referrals.is_empty() {
      <p class="muted">{empty}</p>
    } else {
      <ul class="queue">
        for summary in referrals { <QueueItem summary={summary}/> }
      </ul>
    }
  </section>
}

view QueueItem(summary: Summary) {
  <li class="card" class.needs-answer={summary.side is :receiver and summary.status is :unanswered}>
    <a href="/referrals/{summary.id}">{summary.customer.name}</a>
    if summary.side is :sender {
      <StatusBadge status={summary.status}/>
    } else {
      <Icon name={icons.chevron_right}/>
    }
    <p>{summary.customer.job}</p>
    <small class="muted">
      if summary.side is :sender { "To " } else { "From " }
      "{summary.partner} · "
      <RelativeTime at={summary.sent_at} is_past={true}/>
    </small>
    if summary.due is some(due) { <small><DueDate due={due}/></small> }
  </li>
}

view Debts(debts: List<Balance>) {
  <section id="debts">
    <header><h2>"Whom you owe"</h2><a href="/balances">"All balances"</a></header>
    if debts.is_empty() {
      <p class="muted">"You don't owe anyone a referral."</p>
    } else {
      <ul class="list">
        for balance in debts {
          <li><div>{balance.partner}</div><DebtBadge debt={balance.debt}/></li>
        }
      </ul>
    }
  </section>
}

view Latest(news: List<News>) {
  <section id="news">
    <h2>"Latest"</h2>
    if news.is_empty() {
      <p class="muted">"Answers and notes from other members will show here."</p>
    } else {
      <ul class="list">
        for item in news {
          <li>
            <div>
              <a href="/referrals/{item.referral_id}">{item.customer}</a>
              <small>
                "{item.line.author} {deed(item.line.event)} · "
                <RelativeTime at={item.line.at} is_past={true}/>
              </small>
            </div>
          </li>
        }
      </ul>
    }
  </section>
}
