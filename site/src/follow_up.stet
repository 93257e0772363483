// When an accepted referral's outcome is due, and what each side can do about that.
import icons { Icon }
import ../../src/referrals { Due }
import ./parts { DueDate }

pub view FollowUp(due: Due) {
  <div class="row follow-up">
    <span class="contact"><Icon name={icons.calendar_clock}/><DueDate due={due}/></span>
  </div>
}
