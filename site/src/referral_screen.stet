// One referral, as its sender or its receiver sees it.
import icons { Icon }
import locale
import ../../src/referrals { Dossier }
import ./customer_form { CorrectionForm }
import ./follow_up { FollowUp }
import ./history { History }
import ./layout { Shell }
import ./next_step { NextStep }
import ./parts { EmailLink, PhoneLink, StatusBadge }

view ReferralScreen(id: Text) at "/referrals/{id}" in Shell {
  live dossier = await Server.referrals.one(id)
  live summary = @dossier.summary
  live direction = if @summary.side is :sender { "to" } else { "from" }

  // The browser keeps this after a sign-out, so it doesn't name the customer.
  <title>"Referral {@direction} {@summary.partner}"</title>
  <header>
    <hgroup>
      <h1>{@summary.customer.name}</h1>
      <p>
        if @summary.side is :sender { "You referred them to " } else { "Referred to you by " }
        "{@summary.partner} on {locale.moment_date(@summary.sent_at)} · {@summary.trade}"
      </p>
    </hgroup>
    <StatusBadge status={@summary.status}/>
  </header>
  <NextStep summary={@summary} moves={@dossier.moves}/>
  if @summary.due is some(due) { <FollowUp dossier={@dossier} due={due}/> }
  <div class="columns">
    <CustomerSection dossier={@dossier}/>
    <History id={id} lines={@dossier.history} partner={@summary.partner}/>
  </div>
}

view CustomerSection(dossier: Dossier) {
  live customer = dossier.summary.customer
  var is_editing = false

  <section class="customer">
    <header>
      <h2>"The customer"</h2>
      if dossier.may_correct and not @is_editing {
        <button class="link" on.click={@is_editing = true}>"Correct the details"</button>
      }
    </header>
    if @is_editing {
      <CorrectionForm id={dossier.summary.id} saved={@customer} on.close={@is_editing = false}/>
    } else {
      <div class="card stack">
        <p class="typed">{@customer.job}</p>
        <PhoneLink number={@customer.phone}/>
        <EmailLink address={@customer.email}/>
      </div>
    }
    <small class="contact muted">
      <Icon name={icons.lock}/>"Only you and {dossier.summary.partner} can see this page."
    </small>
  </section>
}
