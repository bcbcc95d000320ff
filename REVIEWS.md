# Reviews

## 8 January 2027, at 9e477bf

Two bugs, and neither is in the planning. The program wasn't changed.

### Bugs, worst first

**1. A booked camper's newest mail can say "Sorry, we can't have you that weekend."**

- Input: Ann asks for 22–24 January. The farm declines her, and the mail relay answers that one mail with `451 4.3.0 try again later`. Thirty seconds later the farm adds a booking with her address for the same weekend, and confirms the plan. The relay takes every mail after the first.
- Right answer: her last mail about that weekend says that she's booked, or names her pitch. NOTES.md says that a camper's newest mail about a stay says how it stands, and the dialog for declining tells the farm "you can book them afresh". These are two bookings, but to Ann they're one stay, and a refusal that comes last would keep her at home while her pitch is held.
- What it did: she got "You're booked!" and "You're on pitch 1, Derwen." at 30 s, and then "Sorry, we can't have you that weekend." at 300 s. All three had the subject "Your stay at Five Pitches, 22–24 January 2027". She was still booked on pitch 1, and the link in the last mail was to the declined request. Seen on the built server, with the 451 given at RCPT, and again with it given at the end of DATA.
- The same wrong last word needs no delay in older data. In src/saved_doubles, cancel "Bo again". Bo is still booked for that weekend, and his only mail is that same "Sorry".

**2. Searching the guest book for a weekend, as it's written there, finds nothing.**

- Input: book Ann for 22–24 January 2027, and open Guest book, where her row says "22–24 January 2027". Search for "January", or for that whole date.
- Right answer: Ann's row, since it shows those very words. The guest book is how the farm gets to a past weekend.
- What it did: "No results". A search for "2027-01", which is nowhere on the screen, finds her. For 5–7 March, "Mar" finds the rows and "March" loses them. Seen in Chromium on the built server, and in a scene.

### For the owner to decide

Each of these was tried. The notes allow them or leave them open, but they could hurt someone.

- **A camper can be told of a promise that their pitch doesn't keep.** Bo is confirmed on 2, and only 5 has a hook-up. Promising him one mails "You're on pitch 2, Nant" and "we promise you an electric hook-up" together, and his page says both. Unticking the hook-up on his confirmed pitch leaves his page the same way. Only the farm is warned, and it lasts until the farm confirms again.
- **A stay that was had can still leave the guest book.** The farm cancels Bo on the Sunday, and he presses "Remove from your stays". His row is gone.
- **A camper's own cancellation leaves no trace.** Bo cancels at 23:00 on the Friday. The weekend still says "Confirmed", with one party fewer, and neither it nor the guest book says who left.
- **The farm isn't told when a mail is refused.** With a mistyped address that the relay rejects, the booking holds its place and only shows as unanswered. The farm can't answer for it, so it counts as bringing and minding nothing.
- **A disabled account's request can be accepted,** though adding its address is refused. The camper is mailed to fill in the questionnaire, but can't sign in, and the farm can't answer for them.
- **A second booking ends an invitation's link.** Book a new address for two weekends. The first mail's link says that it "has been used or has expired", and only the second one's works.
- **"Keep everyone where they are" is all or nothing** (the open question in NOTES.md). One newcomer's pin or one promise disables it for everyone, and "That would break a promise" doesn't say whose.
- Already settled by the owner, and seen to work as settled: a suggestion on Saturday can move a party that isn't pinned, the later of two pins wins with no warning, and deleting an invitation blanks its address on a past stay.

### Tried, with no bug found

- 5,000 random steps by the farm on the built server, over two weekends, against a separate brute-force model. Every acceptance and refusal, suggestion, tie and figure agreed, with 567 presses of the new button, 307 earlier plans sent to Confirm, and 94 kills and restarts.
- A visitor, another camper and a helper calling for what isn't theirs. Twelve bookings at once for five places, and two farmers demoting each other at once. Joining with an address that has been invited.
- Addresses that differ in capitals, spaces or how an accent is encoded. Names and directions with markup, line breaks and control characters. Dates in the years 1 and 9999, midnight on Friday and Sunday in summer time, and a full year of full weekends.
- On the page: Confirm just after someone's answers change, or behind a slow pin or press. Dialogs whose row changes while they're open, unsaved answers, a tab left hidden for a week, far time zones, and a full field at 320 px.
- In a scene, `wait(1h)` with Weekends open floods the server with requests. Real Chromium asked once every two seconds for 150 s, so that seems to come from the simulated clock.

Not tried: a damaged data folder, a tab left open over a deploy, the clock set back, and what the time of a reply gives away.

## 8 January 2027, a second look, at e3e6b26

Two more bugs, and neither is in the planning. The program wasn't changed, so the two above still stand.

### Bugs, worst first

**1. A canceled camper may never be told, and is left with "You're on pitch 1".**

- Input: the farm books Ann by an address that has no account, and confirms the plan. She gets her mails, but doesn't use the invitation. The farm presses Delete for her under People, and is told "They have a booking. Cancel that first." It cancels her, and the relay answers that one mail with `451 4.3.0 try again later`. Twenty seconds later the farm deletes her invitation.
- Right answer: she gets "Sorry, we can't have you that weekend." NOTES.md says that a camper is mailed when they're canceled, and that their newest mail says how the stay stands. She has no account, so mail is the only way that the app can tell her, and she could arrive to find her pitch given away.
- What it did: the mail was never sent, and her last one was "You're on pitch 1, Derwen." The farm wasn't warned, and the guest book no longer had her address. Bo, whose mail was deferred in the same way but whose invitation wasn't deleted, got his at the retry. Seen on the built server, and in a scene with the relay down for 20 seconds and a day's wait afterward.

**2. Unsaved answers are erased when a session ends, though nobody signed out.**

- Input: on her phone, Ann ticks Dog, types a note and closes the tab without saving. On another device she changes her password. She then opens her stay on the phone, and signs in.
- Right answer: the tick and the note are there, marked as unsaved. NOTES.md says that they stay "until they're saved or discarded, or that person signs out". If the owner would rather have them erased, for privacy, it's that line that's wrong.
- What it did: the form was blank, under "Your last change may not have been saved before you left. Please check." Without the change of password, both came back. Seen in Chromium on the built server. In a scene, the same happened when her session reached its 30 days, the day after she typed them, and she reloaded.

### For the owner to decide

Each of these was tried, and could hurt someone.

- **A booked camper who leaves the invitation for a week is locked out.** Book Ann in March for July. Eight days later, "Forgot your password?" mails her nothing, and "Create an account" tells her to ask to be invited again. The farm sees only "Hasn't answered" and "invited", with no sign that it has expired, and can't answer for her.
- **A mail is given up if the relay is down for long.** After an outage of two days, the camper got the "Sorry". After four she never did, and her newest mail was still "You're booked!"
- **A camper's newest mail can name a promise that has ended.** Ann is promised a hook-up, unticks it and saves, and then ticks it again. The promise is gone, as the notes say, but nothing is mailed, so her last mail still says "we promise you an electric hook-up".
- **Two parties with one name are hard to tell apart.** A weekend's page shows no address, so two requests from "Jones" differ only in their answers, and a stranger can ask under a regular's name. Once they're booked, it says "Jones would mind a dog from Jones".
- **Disabling a nuisance leaves all of their requests.** One account can ask for 52 weekends, and each has to be declined by itself.
- **A log that's cut short still starts, even with DATA_THERE=1.** After a kill, I cut state.1 in half. The server started with none of its 40 bookings, and warned only in its own log. That's Stet's store, and it's why README.md says never to back up with cp.

### Tried, with no bug found

- The data folder with each file missing, emptied, cut or with a bit flipped. Apart from a cut log, it either refused to start or had every booking. A second server on one folder, and a full disk during a save.
- Tabs and drafts from two earlier releases (3d7d88d and 365f351) left open over a deploy, and a rollback to each. No old page wiped a need or a promise, and both rollbacks were refused with the data intact.
- The clock 20 days ahead and then put right, with and without a restart, and set back into a weekend whose promise the field had lost.
- In Chromium: joining, accepting an invitation, changing a password, Back after signing out, a helper demoted or disabled with a dialog open, two staff answering for one party, a request booked into the last place, a call from another origin, and dark mode on a phone. About 1,500 random steps by a farmer, a helper and a camper in three tabs.
- A new booking whose reply is lost as the server is killed, 21 odd addresses, and missing or wrong mail settings.
- 100 campers each asking for all 52 weekends, with every box ticked. Weekends, a weekend, the guest book and People each answered within 40 ms, and the waiting list kept its order over a restart.
- The time of a camper's replies, over 301 calls each. I saw no difference for other parties being booked, or for whether someone else's booking exists.

Not tried: out/backup and a restore, since `stet deploy docker` needs a tool that this copy of Stet lacks, a relay with TLS or a login, and any browser but Chromium.
