# Reviews

## 8 January 2027, of commit 359dbd5

Tried on the built server, with Chromium and a local mail relay, and in scenes where days had to pass:
- The links on each signed-in screen, double clicks, Back, reloading, a phone's width, a time zone ahead of UTC, and a form or dialog that's open while someone else changes the referral.
- A visitor, an applicant, another member, the chair and a removed member calling for what isn't theirs, and invited and removed people applying again.
- Twenty reopenings, wins or sendings at once, a killed server, a clock set back, midnight on an open page, and a relay that's down or refuses a mail.
- The longest texts, odd trades and addresses, dates at and far beyond the limits, and the gaps that README.md and NOTES.md name.

No customer reached an outsider, the log or the browser's storage, and no referral counted twice.

### Bugs, worst first

**1. "Home" in the navigation doesn't work, on any screen.**
- Input: sign in as any member, go to Balances, and click "Home" in the side bar, or in the bottom bar on a phone.
- Right answer: the first screen opens. That's where a member sees what's waiting for their answer or outcome, and "Latest".
- What it did: it stayed on Balances, with no message. The link has no address, and the page throws "this link has data that doesn't fit in its address, such as an empty part of its path". The other links work, and the "Referral Book" logo still leads home. This panics in the same way:

      stet eval src/main.stet <<'END'
      tab = signed_in("chair").open_tab("/balances"); tab.click("Home")
      END

**2. The mail about a missed date is lost for good if the relay is down for a few days.**
- Input: Bo accepts Ann's referral on 3 March. The relay is down from before 3 April until 7 April, while the server runs. In a scene, that's `accepted_in_march()`, `set_peer("smtp", :down)`, `skip_to("04-03")`, `wait(96h)` and `set_peer("smtp", :ok)`.
- Right answer: Bo gets his one mail once it can go. Rule 26 gives him one for each date missed, and NOTES.md drops one that's held up only if the referral has an outcome or a new date by then.
- What it did: four hours and a restart later, the referral was still late and he had no mail. After an outage of two days, he does get it. On the built server, a new referral's mail was likewise given up after one "552 mailbox full", and only the log said so.

**3. Suggestions that tie aren't in order of name, if a name starts with a small or an accented letter.**
- Input: Bo, de Souza, Émile and Zoe are tilers. Ann owes none of them, has sent them nothing, and asks for a tiler.
- Right answer: Bo, de Souza, Émile, Zoe. NOTES.md says that ties "go by name", and the Members screen puts businesses with those names in that order.
- What it did: Bo, Zoe, de Souza, Émile.

### For the owner to decide
Each of these was seen. None breaks a rule, and some were chosen on purpose, but each could hurt a user.

1. **Reopening has no limit** (an open question in NOTES.md), and nor do calls. A script of Bo's lost and reopened one referral 9,241 times in 80 seconds. Ann got a mail for each, its page then took her 12 seconds to open, and her correction of the phone number was refused, since the history was full.
2. **A reopened referral can be late at once, with no way to put it off** (the other open question). Bo put one off three times and lost it, and reopened it in September. It showed as late since 5 April, and he was mailed at once to "record its outcome, or set a new date", though the page has no way left to set one.
3. **A customer who was passed on can end up with two members.** Bo loses a referral, Ann sends the customer to Cy, and Cy wins it. Bo can still reopen and win his, with no sign that the customer went elsewhere, and Ann gets a credit from each. If Bo reopens it while Ann is on "Find someone else", that screen still sends the customer to Cy, and only adds one to Bo's count of open referrals.
4. **One job can earn several credits, if the receiver confirms each.** The same job was accepted again with two spaces in the name, with a full stop after the wording, and in Bo's second trade. He won all four, and owed Ann four. A win can't be undone.
5. **"Latest" hides a decline that has a reason.** Bo declines and says why. The referral leaves Ann's open list, and her first screen says only "Bo left a note". She does get the mail about the decline.
6. **An applicant loses what they're typing if the chair admits them just then.** Their business form vanishes, and the one on the account screen is empty.
7. **A name can look blank, or just like another's.** An applicant could take a name that's only U+3164 or a soft hyphen, or "Bo" followed by a zero-width space. The chair still decides whether to admit them.
8. **Customers' details are plain text in the server's files,** as README.md says. So if the chair also runs the server or keeps its backups, they can read them.
