// Where a referral stands, and the buttons that move it along. The server says which to offer.
import calls
import widgets/dialog
import ../../src/lifecycle { Status, is_reopening }
import ../../src/progress { Terms }
import ../../src/referrals { Summary }
import ./layout { PrivateText }

pub view NextStep(summary: Summary, moves: List<Status>) {
  live decision = calls.deciding_on(Terms {
    status: summary.status,
    customer: summary.customer,
    times_reopened: summary.times_reopened,
  })

  live may_reopen = moves.any(to => is_reopening(summary.status, to))
  var is_declining = false

  action win() {
    skip if running

    detail = "{summary.partner} will get the credit for it. This can't be undone."
    if await dialog.confirm("Did this become paid work?", detail, accept: "Confirm the win") {
      await Server.progress.move(summary.id, @decision.seen, :won)
    }
  }

  action withdraw() {
    skip if running

    detail = "{summary.partner} will see that it's withdrawn, and it can never earn you credit."
    if await dialog.confirm(
      "Withdraw this referral?",
      detail,
      accept: "Withdraw it",
      is_destructive: true,
    ) {
      await Server.progress.move(summary.id, @decision.seen, :withdrawn)
    }
  }

  <div class="next-step">
    <p role="status">{situation(summary, @may_reopen)}</p>
    <div class="row">
      if @may_reopen {
        <button on.click={await Server.progress.move(summary.id, @decision.seen, :accepted)}>
          "Reopen"
        </button>
      } else if moves.has(:accepted) {
        <button
          class="primary"
          on.click={await Server.progress.move(summary.id, @decision.seen, :accepted)}
        >
          "Accept"
        </button>
      }
      if moves.has(:declined) { <button on.click={@is_declining = true}>"Decline"</button> }
      if moves.has(:won) {
        <button class.primary={summary.status is :accepted} on.click={win()}>
          "It became paid work"
        </button>
      }
      if moves.has(:lost) {
        <button on.click={await Server.progress.move(summary.id, @decision.seen, :lost)}>
          "It came to nothing"
        </button>
      }
      if moves.has(:withdrawn) { <button on.click={withdraw()}>"Withdraw"</button> }
      if summary.side is :sender and summary.status is :declined | :withdrawn | :lost {
        <a class="button" href="/refer/{summary.id}">"Refer to someone else"</a>
      }
    </div>
  </div>
  if @is_declining {
    <dialog.Dialog aria-label="Decline this referral?" on.close={@is_declining = false}>
      <form
        on.submit={
          await Server.progress.move(summary.id, @decision.seen, :declined, form)
          @is_declining = false
        }
      >
        <h2>"Decline this referral?"</h2>
        <div>
          <label>
            "Tell {summary.partner} why, if you like"
            <PrivateText name="note" rows="3"/>
          </label>
        </div>
        <footer>
          <button type="button" on.click={@is_declining = false}>"Cancel"</button>
          <button class="primary">"Decline it"</button>
        </footer>
      </form>
    </dialog.Dialog>
  }
}

fn situation(summary: Summary, may_reopen: Bool) -> Text {
  partner = summary.partner
  match (summary.side, summary.status) {
    (:receiver, :unanswered) if summary.has_partner_left =>
      "{partner} has left the circle, but you can still accept or decline."
    (:receiver, :unanswered) => "Can you take this on? {partner} is waiting to hear."
    (:receiver, :accepted) => "Get in touch with the customer, and then record how it turned out."
    (:receiver, :won) => "This became paid work, and {partner} has the credit."
    (:receiver, :lost) if not may_reopen => "This came to nothing. It has already been reopened three times, which is the most. If the customer comes back, you can still record the win."
    (:receiver, :lost) =>
      "This came to nothing. If the customer comes back, you can reopen it or record the win."
    (:receiver, :declined) => "You declined this referral."
    (:receiver, :withdrawn) => "{partner} withdrew this, so please don't contact the customer."
    (:sender, :unanswered | :accepted) if summary.has_partner_left =>
      "{partner} has left the circle. Withdraw this to pass the customer to someone else."
    (:sender, :unanswered) => "{partner} hasn't answered yet."
    (:sender, :accepted) => "{partner} has accepted, and will say whether it becomes paid work."
    (:sender, :won) => "This became paid work for {partner}, and you have the credit."
    (:sender, :lost) => "This didn't become paid work, so it doesn't count in your balance."
    (:sender, :declined) => "{partner} can't take this on."
    (:sender, :withdrawn) => "You withdrew this referral."
  }
}
