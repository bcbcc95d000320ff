# Five Pitches, Good Neighbors

A web app for a small Welsh campsite. Each party ticks what it brings, what would bother it next door, and whether it needs a hook-up, level ground or room for a van. The app tries every way of putting a weekend's parties on the five pitches, and draws the one with the fewest clashes on a map. The farmer can pin a party in place or promise it a need, and sees beforehand what each pin or promise would cost. Once the plan is confirmed, each camper is told their own pitch, and one button pins everyone to the pitch they've been told.

## Starting it

    ADMIN_EMAIL=you@example.com ADMIN_PASSWORD=a-long-password stet run --watch

That needs Node 22.15 or later. Open http://127.0.0.1:8081 and sign in with those details, which are the farmer's. Tick which pitches adjoin and what each has under Field, and then add bookings under Weekends. To be a camper, create an account in another browser. `stet run` prints the mail that it would send, with the code to join.

## What's proved

- **The suggestion is the best one.** It gives each booked party a pitch to itself, and keeps every pin and promise. No arrangement that keeps them has fewer clashes, going by each party's own saved answers and the saved field.
- **Every weekend that isn't over has one.** A weekend with no promises does, however it's pinned, and no change leaves a weekend that isn't over unable to keep its pins and promises together. This takes it that the clock isn't set back into a weekend that was over.
- **Only the farm makes a promise, and only of a need that a booked party has ticked.** No promise outlasts its tick or its booking. Saving answers never makes one, and keeps those whose needs stay ticked.
- **Making a promise or taking one back changes only that promise,** and ticking a pitch changes only that tick. So neither moves a confirmed party. Repeating a promise, or taking back one that isn't there, changes and mails nothing.
- **"Keep everyone where they are" pins each of the weekend's parties to its own confirmed pitch, and nowhere else.** A press that's accepted does that for all of them, and changes nothing else: no party without a confirmed pitch, no other weekend, and nobody's confirmed pitch. It mails nobody. It's refused once the weekend is over, and until then, one with nothing left to pin is accepted and changes nothing.
- **The farmer is sent one consistent picture.** The parties on the map are on the plan's pitches. The clashes listed are exactly the plan's, each once. The needs listed as unmet are exactly those that each party's pitch lacks. The answers and promises listed for booked parties are the saved ones. A past weekend is sent with no plan, and so no unmet needs. It's only marked as confirmed if every party has been given the pitch shown, and the borders and their answers are still those that it was confirmed for.
- **Confirming is accepted exactly when** the plan that's sent back is the current suggestion, has a party in it, and its weekend isn't over. So nobody's answers have changed since it was drawn up, and nobody's pitch lacks something promised. Each party then has its pitch in that plan, and no other weekend is touched.
- **A camper is sent all of their own stays, and no others.** Each has its saved promises and the pitch that the confirmed plan gives it, and has no pitch only if it isn't booked or isn't in that plan. No two stays on one weekend have the same pitch.
- **Saving answers keeps the ticks and the note that were sent,** and changes nobody else's. It's accepted exactly when it comes from whoever answers for that party, the booking isn't canceled or over, and the form is up to date. A pin or a border that's accepted is saved as it was sent too.
- **Adding, accepting, canceling or pinning one party** leaves every other party's booking and pin as they were.
- **No change gives a camper a second booked place on a weekend,** or a new booking while they have a request or a place for it. Doubles in older data are left as they are.
- **Booking a camper who has asked changes only their request's status.** It keeps its name and answers, so the suggestion counts them, and the reply has that name.
- **From Saturday on, no change removes a booked stay,** and only the farm can mark it as canceled. Withdrawing is accepted exactly when the stay is the camper's own, is as they saw it, isn't over, and isn't a booked one whose Saturday has come. A canceled booking can't be canceled again.
- **A camper learns nothing of another party** from listing, opening, asking for or withdrawing a stay, or from reading or saving answers. As long as their own bookings, promises and confirmed pitches are the same, each reply and refusal is the same whoever else has asked, is booked or was canceled, whatever they answered, wherever they're pitched, whoever is pinned, whatever others are promised, and whatever each pitch has. Saved answers can be opened only for their camper or the farm.
- **No mutation breaks the rules in src/rules.stet.** A camper touches only their own bookings, and nobody else answers for them. Only the farm accepts, pins and confirms, and only the farmer changes the field. No change that saves a plan also alters a booking, a pin, a promise, answers, a border or what a pitch has, and a canceled booking is never reopened. No weekend has more than five parties, and a past one's bookings, answers and plan can't change.
- **Every change leaves the tables valid,** as src/validity.stet defines. No weekend is overbooked, no two pins share a pitch, answers belong to their booking's camper, and no plan gives a pitch twice. Several of the proofs above rest on this.

The proofs stop at the server's queries and mutations. They trust Stet's store, its sign-in and how it carries calls to and from the page. They say nothing of a call that panics, as when the store fails, or of how long a reply takes. The proof of privacy covers only the exports that src/privacy.stet lists, and a test fails at any new one outside the farm's own files.

## What's checked at run time

- That the rows which a new release starts with are valid. It doesn't start if they aren't.
- That whoever a suggestion is worked out for may read everyone's answers.

## What's only tested

- How ties are broken, what each pin or promise would cost, whether a request's needs could be promised, how many arrangements were tried, and the list of what has changed since a plan was confirmed, including who lacks what.
- The figure beside "Keep everyone where they are", and that a press with something to pin is refused only if another party's pin or a promise is in the way. Both are compared with a plain search.
- When a weekend's Saturday starts, when it's over, and which ones are open. The proofs take that as given.
- Finding the account that an address belongs to. The proofs go by the account.
- That a valid request, booking, pin, promise, tick on a pitch or cancellation by the farm is accepted, what each refusal says, and that the same ticks in another order aren't a change.
- That the other routes, such as those for accounts and the farm's own, tell a camper nothing about another party.
- That nothing but Confirm saves a plan. The rules would allow another mutation for the farm that did only that.
- The list of weekends, and that the guest book lists every saved booking.
- That older data with doubles still opens, and can be planned and canceled, and that data from before needs opens with its plan still confirmed.
- All of the page, including that it draws what it's sent and sends back the plan that it showed.
- The mail and the accounts, and stale screens, people acting at once, lost replies and crashes.

Run `stet prove --thorough`, and then `stet test --thorough --scripts`, which needs Python 3 and Chromium. After changing a saved type, run `stet accept`.

## Reading the code

NOTES.md has the rules in plain words, and the questions that the brief leaves open.

- src/ is the server. Start with state.stet and rules.stet for the data, access.stet for who sees what, and arranging.stet for the search. planning.stet joins the search to the bookings, keeping.stet says whether pins and promises can be kept, and plans.stet pins, keeps everyone in place, promises and confirms. Most claims are on the functions that they describe, and the longer proofs are in validity.stet, placing.stet and privacy.stet.
- site/src/ is the page, which starts in app.stet. share/ has the types that both sides use.
- The page uses Stet's look, data table, dialogs, menus, toasts and icons. It leaves out extra/sortable, since a pin isn't a reordering and a menu can show each choice's clashes. Weekends are picked from a plain select and not a combobox, since they're in order and nobody types one. The map fits a phone, so it doesn't need extra/zoomable.

## Putting it online
Stet's pages are experimental, and `stet doc KNOWN.pages` lists their known bugs.

For a hosting service, run `stet release --verify --target x86_64-linux-gnu` and then `stet deploy docker`, which adds a Dockerfile and out/backup. Ship everything in out/, and give it these settings. `stet doc DEPLOY BACKUPS` has the rest.
- HOST=0.0.0.0 serves other machines, and PORT is 8080 by default. HOSTS lists the names that people call it by, separated by commas, such as notes.example.com or a router's nas.lan or nas.fritz.box. The server refuses any other, apart from an address or a local name such as localhost.
- STET_BEHIND_PROXY=https says that a proxy in front of it handles TLS. With no proxy, as on a local network, set it to `none`. Passwords and cookies then travel unencrypted.
- DATA is the folder that it saves in, which has to be on a disk that lasts. After the first start, set DATA_THERE=1, so that it won't start empty if that disk is missing. Back it up with `out/backup --from FOLDER --to NEW_FOLDER`, and never with cp.
- ADMIN_EMAIL and ADMIN_PASSWORD add the farmer. Use an address that's yours, since its mail can reset the password. If no farmer can sign in, a new address adds another. A farmer gives out roles under People, and can demote or disable any other farmer.
- SMTP is the mail relay's HOST:PORT, and SMTP_LOGIN is user:password@HOST if it needs a login. MAIL_FROM is the sender's address, and SITE_URL is where a mail's links lead.
