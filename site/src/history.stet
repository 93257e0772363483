// What has happened to a referral, and the notes that its pair have left each other.
import locale
import widgets/relative_time { RelativeTime }
import ../../src/progress
import ../../src/referrals { HistoryLine }
import ../../src/state { Event }
import ./layout { PrivateText }

pub view History(id: Text, lines: List<HistoryLine>, partner: Text) {
  <section>
    <h2>"History"</h2>
    <ol class="timeline">
      for i, line in lines key i {
        <li class.won={line.event is :moved(:won)}>
          <p><strong>{line.author}</strong> " {deed(line.event)}"</p>
          <RelativeTime at={line.at} is_past={true} class="muted"/>
          if line.event is :noted(note) { <p class="typed note">{note}</p> }
        </li>
      }
    </ol>
    <form
      on.submit={
        await Server.progress.add_note(id, form)
        form.reset()
      }
    >
      <div>
        <PrivateText
          name="note"
          rows="2"
          aria-label="Note"
          placeholder="Write a note for {partner}"
          required
        />
      </div>
      <footer><button>"Add note"</button></footer>
    </form>
  </section>
}

pub table deed(event: Event) -> Text {
  :moved(:unanswered) => "sent the referral"
  :moved(:accepted)   => "accepted it"
  :moved(:declined)   => "declined it"
  :moved(:withdrawn)  => "withdrew it"
  :moved(:won)        => "confirmed that it became paid work"
  :moved(:lost)       => "said that it didn't become paid work"
  :reopened           => "reopened it"
  :corrected          => "corrected the customer's details"
  :noted(_)           => "left a note"
  :put_off(date)      => "put the due date off to {locale.date(date)}"
}
