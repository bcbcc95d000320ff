# Five Pitches, Good Neighbors

A web app for a small Welsh campsite. Each party ticks what it brings and what would bother it next door. The app tries every way of putting a weekend's parties on the five pitches, and draws the one with the fewest clashes on a map. The farmer can pin a party in place, and sees beforehand what each pin would cost. Once the plan is confirmed, each camper is told their own pitch.

## Starting it

    ADMIN_EMAIL=you@example.com ADMIN_PASSWORD=a-long-password stet run --watch

That needs Node 22.15 or later. Open http://127.0.0.1:8081 and sign in with those details, which are the farmer's. Tick which pitches adjoin under Field, and then add bookings under Weekends. To be a camper, create an account in another browser. `stet run` prints the mail that it would send, with the code to join.

## What's proved

- A suggestion gives each booked party a pitch to itself, and never moves a pinned one.
- No arrangement that keeps the pins has fewer clashes, and each clash is counted once. Handing each party's saved answers to the search is only tested.
- A plan that's confirmed is the one that the page sent back, and nobody's answers have changed since it was drawn up. That the page sends the plan that it showed, and that a current plan is accepted, are only tested.
- Saved answers can be opened only for their camper or the farm.
- No mutation breaks the rules in src/rules.stet. A camper touches only their own bookings, and nobody else answers for them. Only the farm accepts, pins and confirms, and only the farmer changes the field. No weekend has more than five parties, and a past one's bookings, answers and plan can't change. Working out when a weekend is over is only tested.

The proofs trust Stet's store and its sign-in.

## What's only tested

- That there always is a suggestion, which is tried for every way of pinning up to five parties, and how ties are broken. The store refuses two pins on one pitch.
- That no reply tells a camper another party's answers, pin or pitch.
- All of the page, the mail and the accounts, including stale screens, people acting at once, lost replies and crashes.

Run `stet prove --thorough`, and then `stet test --thorough --scripts`, whose scripts need Python 3 and Chromium. After changing a saved type, run `stet accept`.

## Reading the code

NOTES.md has the rules in plain words, and the questions that the brief leaves open.

- src/ is the server. Start with state.stet and rules.stet for the data, access.stet for who sees what, and arranging.stet for the search. planning.stet joins the search to the bookings, and plans.stet pins and confirms.
- site/src/ is the page, which starts in app.stet. share/ has the types that both sides use.
- The page uses Stet's look, data table, dialogs, menus, toasts and icons. It leaves out extra/sortable, since a pin isn't a reordering and a menu can show each choice's clashes. Weekends are picked from a plain select and not a combobox, since they're in order and nobody types one. The map fits a phone, so it doesn't need extra/zoomable.

## Putting it online
Stet's pages are experimental, and `stet doc KNOWN.pages` lists their known bugs.

For a hosting service, run `stet release --verify --target x86_64-linux-gnu` and then `stet deploy docker`, which adds a Dockerfile and out/backup. Ship everything in out/, and give it these settings. `stet doc DEPLOY BACKUPS` has the rest.
- HOST=0.0.0.0 serves other machines, and PORT is 8080 by default. HOSTS lists the names that people call it by, separated by commas, such as notes.example.com or a router's nas.lan or nas.fritz.box. The server refuses any other, apart from an address or a local name such as localhost.
- STET_BEHIND_PROXY=https says that a proxy in front of it handles TLS. With no proxy, as on a local network, set it to `none`. Passwords and cookies then travel unencrypted.
- DATA is the folder that it saves in, which has to be on a disk that lasts. After the first start, set DATA_THERE=1, so that it won't start empty if that disk is missing. Back it up with `out/backup --from FOLDER --to NEW_FOLDER`, and never with cp.
- ADMIN_EMAIL and ADMIN_PASSWORD add the farmer. Use an address that's yours, since its mail can reset the password. If no farmer can sign in, a new address adds another. A farmer gives out roles under People, and can demote or disable any other farmer.
- SMTP is the mail relay's HOST:PORT, and SMTP_LOGIN is user:password@HOST if it needs a login. MAIL_FROM is the sender's address, and SITE_URL is where a mail's links lead.
