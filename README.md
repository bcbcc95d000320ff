# Five Pitches, Good Neighbors

A web app for a small Welsh campsite. Each party ticks what it brings, what would bother it next door, and whether it needs a hook-up, level ground or room for a van. The app tries every way of putting a weekend's parties on the five pitches, and draws the one with the fewest clashes on a map. The farmer can pin a party in place or promise it a need, and sees beforehand what each pin or promise would cost. Once the plan is confirmed, each camper is told their own pitch, and one button pins everyone to the pitch they've been told.

## Starting it

    ADMIN_EMAIL=you@example.com ADMIN_PASSWORD=a-long-password stet run --watch

That needs Node 22.15 or later. Open http://127.0.0.1:8081 and sign in with those details, which are the farmer's. Tick which pitches adjoin and what each has under Field, and then add bookings under Weekends. To be a camper, create an account in another browser. `stet run` prints the mail that it would send, with the code to join.

## What's proved

"The farm" is the farmer and any helpers.

The suggestion:

- **It's the best one.** Each booked party has a pitch to itself, and every pin and promise is kept. No arrangement that keeps them has fewer clashes, going by the saved answers and field. A party that hasn't answered counts as bringing and minding nothing.
- **There's always one, until the weekend is over.** No change leaves such a weekend with pins and promises that can't all be kept. This assumes that the clock isn't set back into a weekend that was over.
- **A weekend's page is sent the facts of that suggestion:** who is on which pitch, each clash once, each unmet need, and each booked party's saved answers and promises. A past weekend is sent no suggestion.
- **That page is told "Confirmed" only if** every party has been given the pitch shown, and neither their answers nor which pitches adjoin differ from when it was confirmed.

Confirming, pins and promises:

- **Only the current suggestion can be confirmed,** so nobody's answers have changed since it was drawn up. It always can be, unless it's empty or its weekend is over. Each party then has its pitch in that plan, and nothing else that's saved about any weekend changes.
- **A plan keeps every promise when it's confirmed.** A later promise, or unticking something on a pitch, can leave a confirmed pitch without what's promised until the farm confirms again.
- **"Keep everyone where they are" pins each party to its own confirmed pitch, and nowhere else.** An accepted press pins everyone that weekend who has such a pitch, changes nothing else, and mails nobody. A press with nothing left to pin is accepted and changes nothing. Once the weekend is over, every press is refused.
- **A promise is only for a need that a booked party has ticked.** It ends with that tick or that booking. Saving answers never makes a promise, and keeps those whose needs stay ticked.
- **Making a promise or taking one back changes only that promise,** and ticking what a pitch has changes only that tick. So neither moves a confirmed party. Repeating a promise, or taking back one that isn't there, changes and mails nothing.
- **An accepted pin is saved as it was sent,** and so is a change to which pitches adjoin.

Bookings and answers:

- **A weekend has at most five parties booked.** No two are pinned to one pitch, or confirmed on one.
- **No account is given a second place on a weekend,** or a new booking while it has a request or a place for it. Doubles in older data are left as they are, and a booking with no address is never seen as a double.
- **Booking a camper who has asked changes only their request's status.** It keeps its name and answers, so the suggestion counts them, and the reply has that name.
- **Adding, accepting, canceling or pinning one party** leaves every other party's booking and pin as they were.
- **A camper can withdraw a stay just when** it's their own, is as they saw it, isn't over, and isn't a booked one whose Saturday has come.
- **From Saturday on, nobody can remove a stay while it's booked,** and only the farm can cancel it. If the farm does, its camper can then remove it, which takes it out of the guest book.
- **A canceled booking is never reopened,** or canceled again.
- **Saving answers keeps the ticks and the note that were sent,** and changes nobody else's. It's accepted just when it comes from whoever answers for that party, the booking isn't canceled or over, and the form is up to date.
- **A past weekend's bookings, answers and plan never change.** Its pitches can still be renamed, and deleting an invitation still takes the address off its bookings.

What a camper is told:

- **A mail about a weekend never opens with "Sorry" to a camper who is booked for it,** and links to a booking of theirs that stands. For anyone else, a mail about a declined or canceled booking is the "Sorry". That goes by the bookings as they are when its text is written, which is at each try.
- **A pitch that lacks something promised comes with a warning, until the weekend is over.** A camper's page is sent the warning just when that's so, and any mail that's written then ends with it. That other mails leave it out is only tested.
- **An invitation can't be deleted while a mail about its camper's stays is waiting,** and nothing else removes an account. Finding the mails that are waiting is only tested.
- **Renewing an invitation without the farm never brings back a helper's or a farmer's,** or a disabled account's. That Stet's own password reset doesn't either is only tested.

Who can see and do what:

- **A camper is sent all of their own stays, and no others.** Each has its saved promises, and its confirmed pitch if it's booked and has one.
- **A camper is told nothing about another party** when they list, open, ask for or withdraw a stay, or read or save answers. Each reply and refusal depends on their own stays, and not on anyone else's bookings or answers, on any pin, or on what each pitch has, beyond whether each of their stays has that warning. Their own pitch is chosen from everyone's answers, so it can still hint at those.
- **Only a camper and the farm can read that camper's answers.** Only the camper can change them, and a camper can change no booking but their own.
- **Only the farm accepts, pins, promises and confirms,** and only the farmer changes the field.

Beneath these, every change is proved to keep the rules in src/rules.stet, and to leave the tables valid as src/validity.stet defines. For example, no change that saves a plan also alters anything that the plan rests on.

The proofs stop at the server's queries and mutations and the text of a stay's mail, so they don't cover what the page draws or how a mail is addressed and sent. They trust Stet's store, its sign-in and how it carries calls to and from the page. They say nothing of a call that panics, as when the store fails, or of how long a reply takes. The proof of privacy covers only the calls that src/privacy.stet lists, and a test fails at any new one outside the farm's own files.

## What's checked at run time

- That the rows which a new release starts with are valid. It doesn't start if they aren't.
- That whoever a suggestion is worked out for may read everyone's answers.

## What's only tested

- How ties are broken, what each pin or promise would cost, whether a request's needs could be promised, how many arrangements were tried, and the list of what has changed since a plan was confirmed, including who lacks what.
- The figure beside "Keep everyone where they are", and that a press with something to pin is refused only if another party's pin or a promise is in the way. Both are compared with a plain search.
- When a weekend's Saturday starts, when it's over, and which ones are open. The proofs take that as given.
- Finding the account that an address belongs to, and that only a farmer gives out roles. The proofs go by the account and its role.
- That a valid request, booking, pin, promise, tick on a pitch or cancellation by the farm is accepted, what each refusal says, and that the same ticks in another order aren't a change.
- That the other routes, such as those for accounts and the farm's own, tell a camper nothing about another party.
- That nothing but Confirm saves a plan. The rules would allow another mutation for the farm that did only that.
- The rest of what a weekend's page is sent: the confirmed pitch beside each party, each pitch's name and what it has, the requests, and a past weekend's list of parties.
- The list of weekends, including which it marks as confirmed, and that the guest book lists every saved booking.
- That older data with doubles still opens, and can be planned and canceled, and that data from before needs opens with its plan still confirmed.
- That a booked camper gets a working link by "Forgot your password?", at most once in ten minutes, and that its reply is the same for every address.
- All of the page, including the guest book's search, and that it draws what it's sent and sends back the plan that it showed.
- The rest of the mail and the accounts, and stale screens, people acting at once, lost replies and crashes.

Run `stet prove --thorough`, and then `stet test --thorough --scripts`, which needs Python 3 and Chromium. After changing a saved type, run `stet accept`.

## Reading the code

NOTES.md has the rules in plain words.

- src/ is the server. Start with state.stet and rules.stet for the data, access.stet for who sees what, and pitch_search.stet for the search. suggestions.stet joins the search to the bookings, feasibility.stet says whether pins and promises can be kept, and plans.stet pins, keeps everyone in place, promises and confirms. stay_mail.stet writes to campers, and invitations.stet sends and renews invitations. Most claims are on the functions that they describe, and the longer proofs are in validity.stet, feasibility_proofs.stet and privacy.stet.
- site/src/ is the page, which starts in app.stet. share/ has the types that both sides use.
- The page uses Stet's look, data table, dialogs, menus, toasts and icons. It leaves out extra/sortable, since a pin isn't a reordering and a menu can show each choice's clashes. Weekends are picked from a plain select and not a combobox, since they're in order and nobody types one. The map fits a phone, so it doesn't need extra/zoomable.

## Putting it online
Stet's pages are experimental, and `stet doc KNOWN.pages` lists their known bugs.

For a hosting service, run `stet release --verify --target x86_64-linux-gnu` and then `stet deploy docker`, which adds a Dockerfile and out/backup. Ship everything in out/, and give it these settings. `stet doc DEPLOY BACKUPS` has the rest.
- HOST=0.0.0.0 serves other machines, and PORT is 8080 by default. HOSTS lists the names that people call it by, separated by commas, such as notes.example.com or a router's nas.lan or nas.fritz.box. The server refuses any other, apart from an address or a local name such as localhost.
- STET_BEHIND_PROXY=https says that a proxy in front of it handles TLS. With no proxy, as on a local network, set it to `none`. Passwords and cookies then travel unencrypted.
- DATA is the folder that it saves in, which has to be on a disk that lasts. After the first start, set DATA_THERE=1, so that it won't start empty if that disk is missing. Back it up with `out/backup --from FOLDER --to NEW_FOLDER`, and never with cp.
- ADMIN_EMAIL and ADMIN_PASSWORD add the farmer. Use an address that's yours, since its mail can reset the password. If no farmer can sign in, a new address adds another. A farmer gives out roles under People, and can demote or disable any other farmer.
- SMTP is the mail relay's HOST:PORT, and SMTP_LOGIN is user:password@HOST if it needs a login. MAIL_FROM is the sender's address, and SITE_URL is where a mail's links lead.
