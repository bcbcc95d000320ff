# Five Pitches, Good Neighbors

This is a web app for a Welsh farm with five camping pitches. It suggests who should camp beside whom.

Each party that's booked for a weekend ticks what it brings, such as a dog or a campfire, and what it would mind next door. A clash is one thing that a party brings and a party next door minds. The app tries every way of putting the parties on the pitches, and draws the one with the fewest clashes on a map. When the farm confirms that plan, each camper is told their own pitch, and nothing about anyone else. "The farm" means the farmer and any helpers.

## Starting it

You need Stet, and Node 22.15 or later. Run this in the project's folder:

    ADMIN_EMAIL=you@example.com ADMIN_PASSWORD=a-long-password stet run --watch

Then open http://127.0.0.1:8081, and sign in with that address and password, which are the farmer's. Run this way, the app prints each mail instead of sending it.

## Planning a weekend

A new field has five pitches with Welsh names. None of them adjoin yet, and none has anything ticked.

1. Open **Field**. On the map, tick 1–2, 2–3, 3–4 and 4–5, which puts the pitches in a row. In the list, tick **Electric hook-up** under Derwen.
2. Open **Weekends**, and then the first weekend.
3. For each party in the table below, press **Add a booking**, type its name, leave the email blank, and press **Book them in**.
4. Beside each party, press **Answers**, tick its boxes, and press **Save answers**.

   | Party | Brings | Minds | Needs |
   |-|-|-|-|
   | Evans | Dog | | Electric hook-up |
   | Jones | Early start | Dog | |
   | Patel | Campfire | Early start | |
   | Price | | Dog, Campfire | |

5. The page now says "No clashes", and the map has the parties on these pitches.

   | 1 · Derwen | 2 · Nant | 3 · Bryn | 4 · Dôl | 5 · Perllan |
   |-|-|-|-|-|
   | Evans | Patel | Empty | Jones | Price |

6. Press **Confirm this plan**. The page says "Confirmed. Campers can see their pitches."

If anyone's answers change before you press Confirm, the press is refused. If they change afterward, everyone keeps their pitch, and the weekend is marked "Needs another look".

There are three ways to steer the suggestion, and each shows beforehand how many clashes it would lead to.

- **Pin** holds a party on the pitch that you choose.
- **Promise** guarantees a party one of its needs, which are an electric hook-up, level ground and room for a van. A need that isn't promised gives way to avoid a clash.
- **Keep everyone where they are** pins every party to the pitch that's confirmed for it.

Campers can also answer for themselves. If you give an email address with a booking, its owner is mailed, and is invited if they have no account. A camper can also create an account and ask for a weekend, which you then accept or decline. To try that, use another browser, and take the code to join from the printed mail. Under **People**, the farmer can invite helpers. A helper or a farmer who is booked answers under **Your stays**.

## Limits that a farmer will meet

- **The farm isn't told when a mail is rejected or given up.** A mail is given up if the mail relay rejects it, or after three days of failing. So a booking with a mistyped address holds its place, and only shows as unanswered.
- **A camper's own cancellation leaves no trace.** Their booking and answers are deleted, and neither the weekend nor the guest book says who left.
- **A promise that a camper ends by unticking the need isn't mailed.** Their newest mail may still name it.
- **A second booking for an invited address ends the first link.** Until they've chosen a password, only the link in their newest invitation works.
- **A disabled account's requests stay, and can be accepted.** Its bookings and answers still count too, though its owner can't sign in and nobody else can answer for them.
- A party's name can have 40 characters and its note 300. A pitch's name can have 20, and its directions 200.

## What's proved

Stet proves these for every input.

- **The suggestion is the best one.** Each booked party has a pitch to itself, every pin and promise is kept, and no arrangement that keeps them has fewer clashes. The weekend's page is sent that arrangement, and each of its clashes once.
- **There's always a suggestion until the weekend is over,** since no change leaves pins and promises that can't all be kept. This assumes that the clock isn't set back into a weekend that was over.
- **Only the current suggestion can be confirmed,** so nobody's answers have changed since it was drawn up. It always can be, unless it's empty or its weekend is over. A weekend's page is told "Confirmed" only if each party has been given the pitch shown, on its present answers.
- **An accepted press of "Keep everyone where they are" pins each party to its own confirmed pitch,** changes nothing else, and mails nobody.
- **A promise is only for a need that a booked party has ticked,** and a plan keeps every promise when it's confirmed. If a confirmed pitch comes to lack something promised before the weekend is over, the camper's page is sent a warning, and any mail that's written then ends with it.
- **A weekend has at most five parties booked,** and no two are pinned or confirmed on one pitch. No account is given a second place on a weekend, though doubles in older data stay until they're canceled. Booking a camper who has asked keeps their answers.
- **Nobody can remove a booked stay once its Saturday has come,** and only the farm can cancel it. A past weekend's bookings, answers and plan never change.
- **A camper is told nothing about another party** when they list, open, ask for or withdraw a stay, or read or save answers. Their own pitch is chosen from everyone's answers, so it can still hint at those.
- **Only a camper and the farm can read that camper's answers,** and only the camper can change them. Only the farm accepts, pins, promises and confirms, and only the farmer changes the field.
- **No mail about a weekend opens with "Sorry" to a camper who is booked for it** when the mail is written. An invitation can't be deleted while a mail about its camper's stays is found to be waiting. A camper's way of renewing an invitation never brings back a helper's, a farmer's or a disabled account's.

The proofs stop at the server's queries and mutations and the text of a stay's mail. They trust Stet's store, its sign-in and how it carries calls, and they say nothing of a call that panics or of how long a reply takes.

Two more things are checked as the program runs. A release doesn't start unless its saved rows are valid, and a suggestion is only worked out for someone who may read everyone's answers.

## What's only tested

- The whole page is only tested, including that it draws what it's sent and sends back the plan that it showed. One test follows the example above.
- So is the rest of what the farm is shown, such as the cost of a pin or a promise, what has changed since a plan was confirmed, the list of weekends and the guest book. How ties are broken and the figure beside "Keep everyone where they are" are compared with a plain search.
- The proofs take some things as given, which only tests check. Those are when a weekend opens, reaches Saturday and ends, which account an address belongs to, which mails are waiting, and that only a farmer gives out roles.
- Tests show that a valid request, booking, pin, promise, press of that button or cancellation by the farm is accepted, what each refusal says, and that nothing but Confirm saves a plan.
- Accounts, invitations and the sending of mail are otherwise only tested. That includes that their calls tell a camper nothing about another party, and that Stet's own password reset brings back no expired invitation.
- Tests also cover older data, stale screens, people acting at once, lost replies and crashes.

To check all of this, run `stet prove --thorough`, and then `stet test --thorough --scripts`, which needs Python 3 and Chromium.

## Reading the code

NOTES.md has the rules in plain words, and AGENTS.md says how to work here. The server is in src/, the page is in site/src/ and starts in app.stet, and share/ has what both use. Most claims are on the functions that they describe.

| In src/ | What's there |
|-|-|
| state.stet and state/ | The saved types, their lookups, the store's settings and its list of rules |
| rules.stet, validity.stet | What each of those rules means, and what's always true of the tables |
| access.stet, privacy.stet | Who may see and do what, and the proof that a camper learns nothing of others |
| pitch_search.stet | The search for the arrangement with the fewest clashes |
| suggestions.stet | A weekend's suggestion, made from its bookings by that search |
| feasibility.stet, feasibility_proofs.stet | Whether a weekend's pins and promises can all be kept |
| plans/ | Pinning, "Keep everyone where they are", promising and confirming |
| bookings.stet, stays.stet | A booking as the farm handles it, and as its camper does |
| invitations.stet, stay_mail.stet | Who is mailed a link and when, and the mail about a stay |
| helpers.tests | What the tests share |

The page uses Stet's look, data table, dialogs, menus, toasts and icons. It leaves out extra/sortable, since a pin isn't a reordering and a menu can show each choice's clashes. Weekends are picked from a plain select and not a combobox, since they're in order and nobody types one. The map fits a phone, so it doesn't need extra/zoomable.

## Putting it online
Stet's pages are experimental, and `stet doc KNOWN.pages` lists their known bugs.

For a hosting service, run `stet release --verify --target x86_64-linux-gnu` and then `stet deploy docker`, which adds a Dockerfile and out/backup. Ship everything in out/, and give it these settings. `stet doc DEPLOY BACKUPS` has the rest.
- HOST=0.0.0.0 serves other machines, and PORT is 8080 by default. HOSTS lists the names that people call it by, separated by commas, such as notes.example.com or a router's nas.lan or nas.fritz.box. The server refuses any other, apart from an address or a local name such as localhost.
- STET_BEHIND_PROXY=https says that a proxy in front of it handles TLS. With no proxy, as on a local network, set it to `none`. Passwords and cookies then travel unencrypted.
- DATA is the folder that it saves in, which has to be on a disk that lasts. After the first start, set DATA_THERE=1, so that it won't start empty if that disk is missing. Back it up with `out/backup --from FOLDER --to NEW_FOLDER`, and never with cp.
- ADMIN_EMAIL and ADMIN_PASSWORD add the farmer. Use an address that's yours, since its mail can reset the password. If no farmer can sign in, a new address adds another. A farmer gives out roles under People, and can demote or disable any other farmer.
- SMTP is the mail relay's HOST:PORT, and SMTP_LOGIN is user:password@HOST if it needs a login. MAIL_FROM is the sender's address, and SITE_URL is where a mail's links lead.
