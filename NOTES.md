# Notes

## Open questions
The brief leaves these open. Each says what the app does today.

- **Who sees a pair's balance?** Every member sees every pair's, as counts alone. If balances should be private to the pair, the "Whole circle" tab has to go.
- **Can a win be taken back?** No, or a receiver could erase a debt. So a win that's recorded by mistake stays, and the page asks before it records one.
- **Does the size of a job count?** No. Each won referral counts as one, and no prices are recorded.
- **How long are a customer's details kept?** For good, and the receiver still sees them after declining, or after the sender withdraws. A circle that has promised customers to erase them needs a rule for when.

## Rules that must always hold

### Who may see and do what
| Who | May |
|-|-|
| A visitor | Apply to join, sign in and reset their password |
| An applicant | Describe their own business, and nothing else until they're admitted |
| A member | See the other members and every pair's balance, and refer customers |
| A referral's sender | See its customer and history, add notes, correct the customer's details and withdraw it |
| A referral's receiver | See its customer and history, add notes, accept or decline it, and record its outcome |
| The chair | All that a member may. Also admit, turn down, invite and remove people, appoint other chairs, and see and chase unanswered referrals, without their customers |

### The circle
1. Only the chair decides who is in the circle.
2. Only its owner describes a business.

### Referrals
3. Only the sender and the receiver see a customer's details and the notes about them. The chair doesn't, and no email has them.
4. A referral is sent by a member, in their own name, to another member, and starts out unanswered.
5. A referral is never deleted, and its sender, receiver, trade and date never change.
6. Only the receiver accepts or declines a referral, and only the receiver records its outcome.
7. Only the sender withdraws a referral, or changes its customer's details.
8. A referral has an outcome only after it was accepted. One that's won, declined or withdrawn stays so.
9. Only the sender and the receiver add to a referral's history, and nobody rewrites it.

### Balances
10. A won referral counts exactly once in its pair's balance, to its sender's credit. No other referral counts.
11. The suggestions for a trade are all the other members in that trade, with the one whom you owe most first.
