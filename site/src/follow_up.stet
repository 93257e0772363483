// When an accepted referral's outcome is due, and what each side can do about that.
import calls
import icons { Icon }
import locale
import widgets/dialog
import ../../src/progress
import ../../src/referrals { Dossier, Due }
import ./layout { Field }
import ./parts { DueDate }
import ./reminder_buttons { OutcomeReminderButton }

pub view FollowUp(dossier: Dossier, due: Due) {
  live decision = calls.deciding_on(due.date)
  var is_putting_off = false

  <div class="row follow-up">
    <span class="contact"><Icon name={icons.calendar_clock}/><DueDate due={due}/></span>
    if due.times_put_off > 0 {
      <small class="muted">"Put off {due.times_put_off} of 3 times"</small>
    }
    if dossier.may_put_off {
      <button class="small end" on.click={@is_putting_off = true}>"Put it off"</button>
    }
    if dossier.reminding is some(reminding) {
      <span class="end">
        <OutcomeReminderButton
          id={dossier.summary.id}
          receiver={dossier.summary.partner}
          reminding={reminding}
        />
      </span>
    }
  </div>
  if @is_putting_off {
    <dialog.Dialog aria-label="Put the due date off" on.close={@is_putting_off = false}>
      <form
        on.submit={
          await Server.progress.put_off(dossier.summary.id, @decision.seen, form)
          @is_putting_off = false
        }
      >
        <hgroup>
          <h2>"Put the due date off"</h2>
          <p>
            "The due date is {locale.date(due.date)}. Choose a later one, up to 90 days from today. "
            "You can do this three times at most. A day ends at midnight UTC."
          </p>
        </hgroup>
        <Field label="New due date" name="date" type="date" required/>
        <footer>
          <button type="button" on.click={@is_putting_off = false}>"Cancel"</button>
          <button class="primary">"Save the new date"</button>
        </footer>
      </form>
    </dialog.Dialog>
  }
}
