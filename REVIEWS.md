# Reviews

## 8 January 2027, of commit 359dbd5

Tried on the built server, with Chromium and a local mail relay, and in scenes where days had to pass:
- The links on each signed-in screen, double clicks, Back, reloading, a phone's width, a time zone ahead of UTC, and a form or dialog that's open while someone else changes the referral.
- A visitor, an applicant, another member, the chair and a removed member calling for what isn't theirs, and invited and removed people applying again.
- Twenty reopenings, wins or sendings at once, a killed server, a clock set back, midnight on an open page, and a relay that's down or refuses a mail.
- The longest texts, odd trades and addresses, dates at and far beyond the limits, and the gaps that README.md and NOTES.md name.

No customer reached an outsider, the log or the browser's storage, and no referral counted twice.

### Bugs, worst first

**1. "Home" in the navigation doesn't work, on any screen.**
- Input: sign in as any member, go to Balances, and click "Home" in the side bar, or in the bottom bar on a phone.
- Right answer: the first screen opens. That's where a member sees what's waiting for their answer or outcome, and "Latest".
- What it did: it stayed on Balances, with no message. The link has no address, and the page throws "this link has data that doesn't fit in its address, such as an empty part of its path". The other links work, and the "Referral Book" logo still leads home. This panics in the same way:

      stet eval src/main.stet <<'END'
      tab = signed_in("chair").open_tab("/balances"); tab.click("Home")
      END

**2. The mail about a missed date is lost for good if the relay is down for a few days.**
- Input: Bo accepts Ann's referral on 3 March. The relay is down from before 3 April until 7 April, while the server runs. In a scene, that's `accepted_in_march()`, `set_peer("smtp", :down)`, `skip_to("04-03")`, `wait(96h)` and `set_peer("smtp", :ok)`.
- Right answer: Bo gets his one mail once it can go. Rule 26 gives him one for each date missed, and NOTES.md drops one that's held up only if the referral has an outcome or a new date by then.
- What it did: four hours and a restart later, the referral was still late and he had no mail. After an outage of two days, he does get it. On the built server, a new referral's mail was likewise given up after one "552 mailbox full", and only the log said so.

**3. Suggestions that tie aren't in order of name, if a name starts with a small or an accented letter.**
- Input: Bo, de Souza, Émile and Zoe are tilers. Ann owes none of them, has sent them nothing, and asks for a tiler.
- Right answer: Bo, de Souza, Émile, Zoe. NOTES.md says that ties "go by name", and the Members screen puts businesses with those names in that order.
- What it did: Bo, Zoe, de Souza, Émile.

### For the owner to decide
Each of these was seen. None breaks a rule, and some were chosen on purpose, but each could hurt a user.

1. **Reopening has no limit** (an open question in NOTES.md), and nor do calls. A script of Bo's lost and reopened one referral 9,241 times in 80 seconds. Ann got a mail for each, its page then took her 12 seconds to open, and her correction of the phone number was refused, since the history was full.
2. **A reopened referral can be late at once, with no way to put it off** (the other open question). Bo put one off three times and lost it, and reopened it in September. It showed as late since 5 April, and he was mailed at once to "record its outcome, or set a new date", though the page has no way left to set one.
3. **A customer who was passed on can end up with two members.** Bo loses a referral, Ann sends the customer to Cy, and Cy wins it. Bo can still reopen and win his, with no sign that the customer went elsewhere, and Ann gets a credit from each. If Bo reopens it while Ann is on "Find someone else", that screen still sends the customer to Cy, and only adds one to Bo's count of open referrals.
4. **One job can earn several credits, if the receiver confirms each.** The same job was accepted again with two spaces in the name, with a full stop after the wording, and in Bo's second trade. He won all four, and owed Ann four. A win can't be undone.
5. **"Latest" hides a decline that has a reason.** Bo declines and says why. The referral leaves Ann's open list, and her first screen says only "Bo left a note". She does get the mail about the decline.
6. **An applicant loses what they're typing if the chair admits them just then.** Their business form vanishes, and the one on the account screen is empty.
7. **A name can look blank, or just like another's.** An applicant could take a name that's only U+3164 or a soft hyphen, or "Bo" followed by a zero-width space. The chair still decides whether to admit them.
8. **Customers' details are plain text in the server's files,** as README.md says. So if the chair also runs the server or keeps its backups, they can read them.

## 8 January 2027, a second review, of commit 4d1f38c

This looked where the first didn't. The code hasn't changed, so that one's bugs and points still stand. Tried on the built server, with Chromium and a local mail relay, and in scenes:
- What Chromium's own files hold after a sign-out, Back when another member has signed in, and a session that ends under a dialog.
- The main screens at widths of 360, 800 and 1,280 pixels, the tables' searches, the trades field, and two tabs correcting one customer.
- Applying, inviting, a changed password, a chair who is stood down, odd email addresses, an ADMIN_EMAIL that's taken, wrong mail settings, and one busy mailbox among good ones.
- A lost reply to a new referral, a note, an invitation and a reminder, and a restart with the clock set back.
- 40 members and 9,750 referrals, sent all at once. All 780 balances matched a separate count, before and after a kill. A member with 2,112 referrals got each screen in under two seconds.
- A store that's cut short, altered or missing, which is refused, one that's in use, which is waited for, and one behind a link, which works.

Backups and the Dockerfile weren't tried, since `stet deploy docker` needs a tool that wasn't installed.

### Bugs, worst first

**1. Customers' names, jobs and notes stay in the browser's files after a sign-out.**
- Input: in an ordinary Chromium profile, and not a private window, Ann goes to Referrals, types "Mrs Patel" in Search, and opens that referral. She signs out and closes the browser.
- Right answer: the browser has kept nothing about the customer. Rule 3 says that "a browser's storage" has neither a customer's details nor the notes, and a business may share its computer.
- What it did: "Mrs Patel" was saved in plain text, in the `autofill` table of the profile's `Default/Web Data` and in `Default/Sessions`. Each of these, in a fresh profile and with a few seconds' pause before sending or leaving, also left its text in `Default/Sessions` (as UTF-16):
  - Sending a referral left "What they need": "Porch at 12 Elm Road".
  - Adding a note left "Key is under the mat".
  - Declining left the reason: "She never pays".
  - Just opening "Correct the details" left the saved job, with nothing typed.
- It takes someone who can read those files: Back showed the next member nothing. The form's name and phone fields weren't kept, and the page's own local and session storage were clean. The test "no screen leaves a customer or a note where the browser keeps it" passes.

**2. On an upright tablet, the suggested members' names are broken into a letter or two a line.**
- Input: Ann owes Bo Jensen, of Jensen Tiling, one referral. In a window 780 to 820 pixels wide, she goes to Refer and picks "Tiler".
- Right answer: she can read who is suggested, as she can at 768 and 1,024 pixels. This is where she chooses who gets the customer.
- What it did: at 810 pixels, it showed "Bo / Je / ns / en / Je / ns / en / Tili / ng" on nine lines. At 800, his name had one letter on each line. At 810, the address margaret.richardson@btinternet.com also runs out of its card on a referral's page, into the history.

### For the owner to decide
Each of these was seen, and none breaks a rule.

1. **A correction can replace the whole customer, and the old details are gone.** Bo accepted Mrs Patel. Ann changed the name, the number and the job to Mr Quinn's. It stayed accepted, Bo wasn't mailed, and he could no longer find Mrs Patel's number. The history says only that Ann "corrected the customer's details".
2. **Typing a trade and pressing Enter can pick another trade.** An applicant typed "IT", pressed Enter and saved, and was an Architect. The list offered only Architect and Locksmith, and not what was typed. "Cleaner" likewise became another member's "Carpet cleaner". The wrong trade does show before it's saved, and leaving the field keeps what was typed.
3. **A sender isn't told that their receiver has been removed.** Ann got no mail, and her first screen still showed her customer as waiting for Cy. Only the referral's own page says to withdraw it. When Ann was removed too, it stayed on the chair's desk, where nobody can clear it without admitting one of them again.
4. **Two members with one name can't be told apart in the balances.** The circle's table said "Bo owes Bo". If their businesses have one name too, which a member can arrange without the chair, their suggestions look the same as well.
