// The moves that a referral can make, and who may make each. The receiver makes all but the
// withdrawals. The page imports this file too, so anyone can read it.
//
//     unanswered ─┬─ accepted ─┬─ won
//                 │            ├─ lost ─┬─ won
//                 │            │        └─ accepted (reopened, three times at most)
//                 │            └─ withdrawn (once the receiver has left the circle)
//                 ├─ declined
//                 └─ withdrawn

pub type Status = unanswered | accepted | won | lost | declined | withdrawn
pub type Side = sender | receiver

pub fn Status.is_open(self) -> Bool { self is :unanswered | :accepted }
pub fn Status.can_be_won(self) -> Bool { self is :unanswered | :accepted | :lost }

pub fn is_reopening(from: Status, to: Status) -> Bool { from is :lost and to is :accepted }

const max_reopenings = 3

// Returns why that side may not make a move, or none if they may. The first arm that matches wins.
pub fn refusal(
  side: Side,
  from: Status,
  to: Status,
  times_reopened: Size,
  has_receiver_left: Bool,
) -> Str? {
  match (side, from, to) {
    (:receiver, :unanswered, :accepted | :declined) => none
    (:receiver, :accepted, :won | :lost) => none
    (:sender, :unanswered, :withdrawn) => none

    // A customer may come back months later.
    (:receiver, :lost, :won) => none
    (:receiver, :lost, :accepted) if times_reopened < max_reopenings => none

    // Otherwise the customer would be left with someone who can no longer sign in.
    (:sender, :accepted, :withdrawn) if has_receiver_left => none

    // Every other move is refused.
    (:receiver, :lost, :accepted) =>
      "This referral has already been reopened three times, which is the most."
    (:sender, :lost, :accepted) => "Only the receiver can reopen a referral."
    (:sender, _, :accepted | :declined) => "Only the receiver can accept or decline a referral."
    (:sender, _, :won | :lost) => "Only the receiver can record the outcome."
    (:receiver, _, :withdrawn) => "Only the sender can withdraw a referral."
    (_, :unanswered, _) => "This referral has to be accepted first."
    (_, :accepted, _) => "This referral has already been accepted."
    (_, :won, _) => "This referral has already been recorded as won."
    (_, :lost, _) => "This referral has already been recorded as lost."
    (_, :declined, _) => "This referral has already been declined."
    (_, :withdrawn, _) => "This referral has been withdrawn."
  }
}
