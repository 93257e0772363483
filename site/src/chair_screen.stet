// What's waiting for the chair. For anyone else the queries are refused, and they get the error
// page.
import calls
import ../../src/people { Account }
import ./layout { Shell }
import ./parts { BusinessFacts }

view ChairScreen() at "/chair" in Shell {
  live accounts = await Server.people.list()
  live applicants = @accounts.filter(account => account.standing is :applied)

  <title>"Chair's desk"</title>
  <header>
    <h1>"Chair's desk"</h1>
    <a class="button" href="/chair/people">"Manage people"</a>
  </header>
  <section>
    <h2>"Waiting to join"</h2>
    if @applicants.is_empty() {
      <p class="empty">"Nobody is waiting to join."</p>
    } else {
      <ul class="cards">
        for applicant in @applicants { <Applicant account={applicant}/> }
      </ul>
    }
  </section>
}

view Applicant(account: Account) {
  live decision = calls.deciding_on(account.standing)

  <li class="card applicant">
    <hgroup><h3>{account.name}</h3><p>{account.email}</p></hgroup>
    if account.business is some(described) {
      <strong>{described.name}</strong>
      <BusinessFacts listed={described}/>
    } else {
      <p class="muted">"They haven't described their business yet."</p>
    }
    <footer class="row">
      <button
        class="primary"
        aria-label="Admit {account.name}"
        on.click={await Server.people.admit(account.id, @decision.seen)}
      >
        "Admit"
      </button>
      <button
        aria-label="Turn down {account.name}"
        on.click={await Server.people.turn_down(account.id, @decision.seen)}
      >
        "Turn down"
      </button>
    </footer>
  </li>
}
