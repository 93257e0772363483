# Referral Book

A referral book for a circle of local businesses. A member passes a customer to another, who accepts or declines, and later records whether it became paid work. Only then does the sender get credit. The book shows each pair's balance, and when you need a tiler, it suggests the one whom you owe most. The chair admits members, and chases referrals that are left unanswered.

SPEC.md is the brief. NOTES.md has the rules, and the questions that the brief left open.

## Starting it

    ADMIN_EMAIL=you@example.com ADMIN_PASSWORD=a-long-password stet run --watch

Open http://127.0.0.1:8081 and sign in with those as the chair. Anyone else applies there, or is invited. `stet run` prints each email in place of sending it. It needs Node 22.15 or later, and so does `stet test`.

## What's proved
These hold for every change that the server can make (src/state.stet and src/rules.stet):

- Only the receiver accepts, declines or records an outcome, and only the sender withdraws a referral or changes its customer's details.
- A pair's saved count goes up by one for each won referral, and changes for nothing else. An outcome follows acceptance, and a win is final.
- A referral is sent by a member, in their own name, to another member. It's never deleted, and never changes hands.
- Only its sender and receiver add to a referral's history, and nobody rewrites it.
- Only a chair changes who is in the circle or records a reminder, and only its owner describes a business.

These are proved of the functions that the queries and mutations call:

- Just one function can open a saved customer or note, and it does so only for that referral's sender and receiver. That no reply, email or log passes a copy on is only tested.
- A member's balance with another is the difference of their two saved counts, and both sides get the same figure. Which pairs are listed, and the whole circle's table, are only tested.
- The suggestions are all the other members in the trade and nobody else, with the largest debt first. Matching a trade's spelling and breaking ties are only tested.
- The check on moves always lets a receiver answer an unanswered referral, and record an accepted one's outcome. That the move is then saved is only tested.

The proofs trust Stet's store, and its accounts to say who is calling and in what role.

## What's only tested
Everything else: the page and the figures on it, sign-in, appointing chairs, keeping applicants out of the members' screens, the chair's list, and email. The tests also cover races, stale screens, lost replies and crashes. Whoever runs the server can read its files, which aren't encrypted.

## Reading the code
Start with src/state.stet for the data, src/lifecycle.stet for a referral's moves, and src/access.stet for who may see what. The other files in src/ export what the screens in site/src/ call, and each has its tests beside it. After changing a saved type, run `stet accept`.

The page uses Stet's look, data table, dialog, toasts, tooltips, tabs, menus, MultiSelect, relative time, avatars and icons. The wanted trade is picked from buttons and not a combobox, so that members see at a glance what the circle offers. The balance bars are drawn by hand, since there's no part for charts.

## Putting it online
Stet's pages are experimental.

For a hosting service, run `stet release --verify --target x86_64-linux-gnu` and then `stet deploy docker`, which adds a Dockerfile and out/backup. Ship everything in out/, and give it these settings. `stet doc DEPLOY BACKUPS` has the rest.
- HOST=0.0.0.0 serves other machines, and PORT is 8080 by default. HOSTS lists the names that people call it by, separated by commas, such as notes.example.com or a router's nas.lan or nas.fritz.box. The server refuses any other, apart from an address or a local name such as localhost.
- STET_BEHIND_PROXY=https says that a proxy in front of it handles TLS. With no proxy, as on a local network, set it to `none`. Passwords and cookies then travel unencrypted.
- DATA is the folder that it saves in, which has to be on a disk that lasts. After the first start, set DATA_THERE=1, so that it won't start empty if that disk is missing. Back it up with `out/backup --from FOLDER --to NEW_FOLDER`, and never with cp.
- ADMIN_EMAIL and ADMIN_PASSWORD add the first chair. Use an address that's yours, since its mail can reset the password. Any chair can stand down or remove the others. If no chair can sign in, a new address adds another.
- SMTP is the mail relay's HOST:PORT, and SMTP_LOGIN is user:password@HOST if it needs a login. MAIL_FROM is the sender's address, and SITE_URL is where a mail's links lead. Without mail, nobody can apply or be invited.
