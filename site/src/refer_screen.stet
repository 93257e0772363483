// Referring a customer: choose a trade, then a member, and then give the customer's details.
import avatar { Avatar }
import calls
import editing { Draft }
import icons { Icon }
import router
import text_search
import widgets/toasts
import ../../src/business { Trade, WantedTrade }
import ../../src/customer { Customer }
import ../../src/directory
import ../../src/referrals
import ../../src/sending
import ../../src/suggestions { Suggestion }
import ./customer_form { CustomerFields, trim_email }
import ./layout { Shell }
import ./parts { DebtBadge }

view ReferScreen(trade: WantedTrade = "", to: Text = "") at "/refer" in Shell {
  live trades = await Server.directory.trades()

  <title>"Refer a customer"</title>
  <h1>"Refer a customer"</h1>
  <Steps key={(trade, to)} trades={@trades} first_trade={trade} first_receiver={to}/>
}

// This starts from an earlier referral, so that a customer who was declined needn't be typed again.
view ReferAgainScreen(id: Text) at "/refer/{id}" in Shell {
  live trades = await Server.directory.trades()
  live earlier = await Server.referrals.one(id)

  <title>"Refer a customer again"</title>
  <h1>"Find someone else for {@earlier.summary.customer.name}"</h1>
  <Steps trades={@trades} first_trade={@earlier.summary.trade} known={@earlier.summary.customer}/>
}

view Steps(
  trades: List<Trade>,
  first_trade: WantedTrade,
  first_receiver: Text = "",
  known: Customer? = none,
) {
  var trade = first_trade
  var receiver_id = first_receiver
  live suggested = Server.suggestions.for_trade(@trade)
  live chosen = @suggested?.first_where(it => it.balance.partner_id == @receiver_id)

  if trades.is_empty() {
    <p class="empty">"There's nobody to refer to until another member lists their business."</p>
    return
  }
  <section>
    <h2>"1. Which trade do they need?"</h2>
    <div class="row trade-choices" role="group" aria-label="Trade">
      for choice in trades {
        <button
          aria-pressed={text_search.equals_no_case(choice.trim(), @trade.trim())}
          on.click={@trade = choice}
        >
          {choice}
        </button>
      }
    </div>
  </section>
  <div class="columns">
    <section>
      <h2>"2. Who should have the job?"</h2>
      if @trade.is_empty() {
        <p class="empty">"Choose a trade to see whom you owe most."</p>
      } else if @suggested is some(suggested) {
        <p class="muted">
          if suggested.is_empty() {
            "No other member offers that trade now."
          } else {
            "The member whom you owe most comes first."
          }
        </p>
        <div class="stack suggestions" role="radiogroup" aria-label="Receiver">
          for it in suggested key it.balance.partner_id {
            <Choice suggestion={it} receiver_id={edit @receiver_id}/>
          }
        </div>
      }
    </section>
    <section>
      <h2>"3. Who is the customer?"</h2>
      <SendForm trade={@trade} receiver={@chosen} known={known}/>
    </section>
  </div>
}

// Nobody is chosen by default, since the order may change while the person types.
view Choice(suggestion: Suggestion, edit receiver_id: Text) {
  live balance = suggestion.balance

  <label class="suggestion">
    <input
      type="radio"
      name="receiver"
      checked={@receiver_id == @balance.partner_id}
      on.change={@receiver_id = @balance.partner_id}
    />
    <span class="who">
      <Avatar name={@balance.partner}/>
      <span><strong>{@balance.partner}</strong><small>{suggestion.business.name}</small></span>
    </span>
    <DebtBadge debt={@balance.debt}/>
    if not suggestion.business.pitch.is_blank() {
      <small class="about">{suggestion.business.pitch}</small>
    }
    if suggestion.open > 0 {
      <small class="about">
        "Already has {suggestion.open.with_noun("open referral", "open referrals")} from you."
        if suggestion.late > 0 {
          " " <span class="badge danger">"{suggestion.late} late"</span>
        }
      </small>
    }
  </label>
}

view SendForm(trade: WantedTrade, receiver: Suggestion?, known: Customer?) {
  var draft =
    Draft<Customer>.blank().preset((edit new) => if known is some(details) { new.set(details) })

  <form
    edits={edit @draft}
    key={1}
    on.submit={
      to = copy (receiver
        else fail calls.invalid("Choose a trade, and who should have the job.")).balance
      trim_email(edit @draft)
      id = await Server.sending.send(to.partner_id, trade, form)
      toasts.show("Your referral is on its way to {to.partner}.", kind: :success)
      router.push("/referrals/{id}")
    }
  >
    <CustomerFields details={edit @draft}/>
    <div>
      <label><input type="checkbox" required/>"They're happy for me to pass this on"</label>
    </div>
    <small class="contact muted">
      <Icon name={icons.lock}/>
      "Only you and {receiver?.balance.partner else "the receiver"} will see these details."
    </small>
    <footer><button class="primary"><Icon name={icons.send}/>"Send referral"</button></footer>
  </form>
}
