// The button for each kind of reminder, or else why it can't be sent.
import ../../src/late
import ../../src/reminders { Reminding }
import ../../src/unanswered

pub view AnswerReminderButton(id: Text, receiver: Text, reminding: Reminding) {
  <ReminderButton
    reminding={reminding}
    label="Remind {receiver}"
    too_soon="Reminded in the last day"
    on.remind={await Server.unanswered.remind(id)}
  />
}

pub view OutcomeReminderButton(id: Text, receiver: Text, reminding: Reminding) {
  <ReminderButton
    reminding={reminding}
    label="Remind {receiver} about the outcome"
    too_soon="Reminded in the last week"
    on.remind={await Server.late.remind(id)}
  />
}

view ReminderButton(reminding: Reminding, label: Str, too_soon: Str, on.remind) {
  match reminding {
    :possible => {
      <button class="small" aria-label={label} on.click={await on.remind()}>
        "Remind by email"
      </button>
    }
    :too_soon => <span class="muted">{too_soon}</span>
    :receiver_left => <span class="muted">"They've left the circle"</span>
  }
}
