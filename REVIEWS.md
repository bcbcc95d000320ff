# Reviews

## 8 January 2027, at 9e477bf

Two bugs, and neither is in the planning. The program wasn't changed.

### Bugs, worst first

**1. A booked camper's newest mail can say "Sorry, we can't have you that weekend."**

- Input: Ann asks for 22–24 January. The farm declines her, and the mail relay answers that one mail with `451 4.3.0 try again later`. Thirty seconds later the farm adds a booking with her address for the same weekend, and confirms the plan. The relay takes every mail after the first.
- Right answer: her last mail about that weekend says that she's booked, or names her pitch. NOTES.md says that a camper's newest mail about a stay says how it stands, and the dialog for declining tells the farm "you can book them afresh". These are two bookings, but to Ann they're one stay, and a refusal that comes last would keep her at home while her pitch is held.
- What it did: she got "You're booked!" and "You're on pitch 1, Derwen." at 30 s, and then "Sorry, we can't have you that weekend." at 300 s. All three had the subject "Your stay at Five Pitches, 22–24 January 2027". She was still booked on pitch 1, and the link in the last mail was to the declined request. Seen on the built server, with the 451 given at RCPT, and again with it given at the end of DATA.
- The same wrong last word needs no delay in older data. In src/saved_doubles, cancel "Bo again". Bo is still booked for that weekend, and his only mail is that same "Sorry".

**2. Searching the guest book for a weekend, as it's written there, finds nothing.**

- Input: book Ann for 22–24 January 2027, and open Guest book, where her row says "22–24 January 2027". Search for "January", or for that whole date.
- Right answer: Ann's row, since it shows those very words. The guest book is how the farm gets to a past weekend.
- What it did: "No results". A search for "2027-01", which is nowhere on the screen, finds her. For 5–7 March, "Mar" finds the rows and "March" loses them. Seen in Chromium on the built server, and in a scene.

### For the owner to decide

Each of these was tried. The notes allow them or leave them open, but they could hurt someone.

- **A camper can be told of a promise that their pitch doesn't keep.** Bo is confirmed on 2, and only 5 has a hook-up. Promising him one mails "You're on pitch 2, Nant" and "we promise you an electric hook-up" together, and his page says both. Unticking the hook-up on his confirmed pitch leaves his page the same way. Only the farm is warned, and it lasts until the farm confirms again.
- **A stay that was had can still leave the guest book.** The farm cancels Bo on the Sunday, and he presses "Remove from your stays". His row is gone.
- **A camper's own cancellation leaves no trace.** Bo cancels at 23:00 on the Friday. The weekend still says "Confirmed", with one party fewer, and neither it nor the guest book says who left.
- **The farm isn't told when a mail is refused.** With a mistyped address that the relay rejects, the booking holds its place and only shows as unanswered. The farm can't answer for it, so it counts as bringing and minding nothing.
- **A disabled account's request can be accepted,** though adding its address is refused. The camper is mailed to fill in the questionnaire, but can't sign in, and the farm can't answer for them.
- **A second booking ends an invitation's link.** Book a new address for two weekends. The first mail's link says that it "has been used or has expired", and only the second one's works.
- **"Keep everyone where they are" is all or nothing** (the open question in NOTES.md). One newcomer's pin or one promise disables it for everyone, and "That would break a promise" doesn't say whose.
- Already settled by the owner, and seen to work as settled: a suggestion on Saturday can move a party that isn't pinned, the later of two pins wins with no warning, and deleting an invitation blanks its address on a past stay.

### Tried, with no bug found

- 5,000 random steps by the farm on the built server, over two weekends, against a separate brute-force model. Every acceptance and refusal, suggestion, tie and figure agreed, with 567 presses of the new button, 307 earlier plans sent to Confirm, and 94 kills and restarts.
- A visitor, another camper and a helper calling for what isn't theirs. Twelve bookings at once for five places, and two farmers demoting each other at once. Joining with an address that has been invited.
- Addresses that differ in capitals, spaces or how an accent is encoded. Names and directions with markup, line breaks and control characters. Dates in the years 1 and 9999, midnight on Friday and Sunday in summer time, and a full year of full weekends.
- On the page: Confirm just after someone's answers change, or behind a slow pin or press. Dialogs whose row changes while they're open, unsaved answers, a tab left hidden for a week, far time zones, and a full field at 320 px.
- In a scene, `wait(1h)` with Weekends open floods the server with requests. Real Chromium asked once every two seconds for 150 s, so that seems to come from the simulated clock.

Not tried: a damaged data folder, a tab left open over a deploy, the clock set back, and what the time of a reply gives away.
