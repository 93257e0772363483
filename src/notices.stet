// The mail that brings people back to the book. A business often shares its inbox, so a mail names
// only the other member, and leaves the customer behind a link.
import error
import json { Json }
import smtp
import time
import server/jobs
import server/mail
import server/saved_state { Tx }
import ./access
import ./mail_settings
import ./names
import ./state { database, State }

// `reminder` is the reminder to answer, and keeps that name because notices are saved.
pub type Topic = sent | reminder | withdrawn | declined | won | reopened
pub Topic is Json { is_saved = true }

pub type Notice =
  | admitted(person_id: Text)
  | about(referral_id: Text, topic: Topic)
  | late(referral_id: Text, due: time.Date, asker_id: Text?)  // With an asker, it's a reminder.

pub Notice is Json { is_saved = true }

data Notices {}

Notices is jobs.Queue {
  name = "notices"
  Value = Notice
}

// The notice is saved with the change that causes it, and is tried until the relay has taken it or
// refused it for good, however long that takes.
pub fn add(edit tx: Tx, notice: Notice) { Notices {}.add(edit tx, copy tx.user_id, notice) }

// This runs until the server stops. `account_mail.send_links` logs what's wrong with the settings.
pub fn send_all() {
  claim never uses access.unlock

  (mailer, site_url) = (mail_settings.mailer(), mail_settings.site_url()) catch _ { return }
  Notices {}.run_calls(database, :one_peer, options: jobs.Options { give_up: :not_ever }, job => {
    if compose(database.state(), job.value, site_url) is some(letter) {
      post(mailer, letter, job.idempotency_key)
    }
  })
}

data Letter { recipient_id: Text, subject: Text, text: Text }

// Returns none if there's no longer anything to say.
fn compose(db: State, notice: Notice, site_url: Href) -> Letter? {
  claim never uses access.unlock

  match notice {
    :admitted(person_id) => Letter {
      recipient_id: person_id,
      subject: "Welcome to the circle",
      text: "The chair has admitted you, so you can now give and receive referrals.\n\n{site_url}\n",
    }
    :about(id, topic) => about_referral(db, id, topic, link: "{site_url}/referrals/{id}")
    :late(id, due, asker_id) =>
      about_outcome(db, id, due, asker_id, link: "{site_url}/referrals/{id}")
  }
}

fn about_referral(db: State, id: Str, topic: Topic, link: Href) -> Letter? {
  referral = db.referrals.get(id) else panic("a referral is never deleted")
  if topic is :sent | :reminder and referral.status is not :unanswered { return none }

  (sender, receiver) = (name_of(db, referral.sender_id), name_of(db, referral.receiver_id))
  sentence = match topic {
    :sent => "{sender} has referred a customer to you. Please accept or decline."
    :reminder => "The chair asks you to accept or decline the referral from {sender}."
    :withdrawn => "{sender} has withdrawn a referral, so please don't contact that customer."
    :declined => "{receiver} can't take on your referral. You can pass it to someone else."
    :won => "{receiver} has confirmed that your referral became paid work. You have the credit."
    :reopened => "{receiver} has reopened your referral."
  }

  is_for_sender = topic is :declined | :won | :reopened
  Letter {
    recipient_id: if is_for_sender { referral.sender_id } else { referral.receiver_id },
    subject: subject_of(topic),
    text: "{sentence}\n\n{link}\n",
  }
}

fn about_outcome(db: State, id: Str, due: time.Date, asker_id: Text?, link: Href) -> Letter? {
  referral = db.referrals.get(id) else panic("a referral is never deleted")
  if referral.due_date() != due { return none }

  sender = name_of(db, referral.sender_id)
  sentence = match asker_id {
    none => "The referral from {sender} is late."
    some(asker) if asker == referral.sender_id =>
      "{sender} reminds you that their referral is late."
    some(chair) => "{name_of(db, chair)} reminds you, from the chair's desk, that the referral from {sender} is late."
  }

  Letter {
    recipient_id: referral.receiver_id,
    subject: "A referral's outcome is late",
    text: "{sentence} Please record its outcome, or set a new date.\n\n{link}\n",
  }
}

fn name_of(db: State, id: Str) -> Text {
  names.on_one_line(db.people.get(id)?.name else panic("only an unused invitation is ever deleted"))
}

table subject_of(topic: Topic) -> Str {
  :sent      => "You have a new referral"
  :reminder  => "A referral is waiting for your answer"
  :withdrawn => "A referral has been withdrawn"
  :declined  => "Your referral was declined"
  :won       => "Your referral became paid work"
  :reopened  => "Your referral has been reopened"
}

fn post(mailer: mail_settings.Mailer, letter: Letter, key: Str) {
  account = database.members().get(letter.recipient_id) else return
  if account.disabled { return }

  address = smtp.Address.parse_international(account.name)
    else fail jobs.give_up(error.other("bad address"))
  message = smtp.Mail {
    sender: smtp.Mailbox { name: "Referral Book", address: mailer.sender },
    to: [smtp.Mailbox { name: "", address }],
    subject: letter.subject,
    text: letter.text,
  }

  with mail.Transport = mailer.relay {
    match mail.try_send(key, message) {
      // In a queue that never gives up, `require_sent` would retry even a refusal for good.
      :give_up(reason, _) => fail jobs.give_up(reason)
      verdict => jobs.require_sent(verdict)
    }
  }
}
