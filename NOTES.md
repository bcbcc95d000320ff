# Notes

## Open questions

None.

## Rules that must always hold

Who may see and do what ("the farm" is the farmer and any helpers):

- A visitor can only join, sign in or reset a password.
- A camper sees only their own bookings, their own answers and promises, and their own confirmed pitch. They never see a suggestion, a pin, what's left to promise, or anything about another party. Of what pitches have, they learn only whether their own lacks something that they're promised. Their pitch is chosen from everyone's answers, so it may hint at those, but they aren't told who or why.
- A camper can ask for a weekend, answer the questionnaire, and cancel their own booking, but not a booked stay from the start of its Saturday in Wales.
- Only the farm makes or accepts a booking, pins a party, makes a promise or confirms a plan, and a helper may do all of that. It sees everyone's answers.
- A request holds no place until the farm accepts it, so a stranger can't fill the field.
- Nobody changes a camper's answers but that camper. The farm answers only for a party with no account.
- Only the farmer names the pitches, records which ones adjoin and what each has, and gives out roles.

Bookings:

- No change gives a camper a second booked place on one weekend, even when people act at once.
- Booking a camper who has asked never loses or alters their answers, and the suggestion counts them.
- From Saturday on, nothing that a camper does takes their booked stay out of the guest book.

Mail and invitations:

- Nobody who is booked for a weekend is mailed that we can't have them.
- Deleting an invitation never loses a mail that's owed.
- An expired invitation to be a helper or a farmer comes back only if the farm sends it again.

Plans:

- A weekend never has more than five parties booked.
- No two parties share a pitch, or are pinned to the same one.
- For every weekend that isn't over, some arrangement keeps all of its pins and promises together, even when people act at once.
- A promise is only for a need that a booked party has ticked. It ends when the need is unticked or the booking is canceled, and ticking again doesn't bring it back.
- A suggestion keeps every pin and promise, and no arrangement that keeps them has fewer clashes.
- A plan can't be confirmed if someone's answers changed after it was shown, even if they were changed back. Nor can it if different parties are now booked, if different pitches now adjoin, or if it goes against a pin or a promise.
- A party's confirmed pitch changes only when the farm confirms another plan.
- "Keep everyone where they are" never pins a party anywhere but on its own confirmed pitch. It changes nobody's confirmed pitch, and mails nobody.
- Until their weekend is over, a camper is never given a pitch beside a promise that it doesn't keep, without being told that the pitch may change.
- Nothing about a weekend changes once it's over. It never blocks a change to the field, or shows a need as unmet because of one.

## Other rules

- A weekend runs from Friday to Sunday, and is over at midnight on Sunday in Wales. It can be booked up to 52 weekends ahead.
- A camper can ask for a weekend even if it's full, or if they were declined before, but not while they have a request or a booking for it. When they cancel, the booking and its answers are deleted.
- From Saturday until the weekend is over, a booked stay's page says to speak to the farm in place of its button, and a press on an older screen is refused in the same words. That goes for staff under Your stays too. A camper can still withdraw a request or remove a canceled booking, and the farm can still cancel.
- Saving with nothing ticked counts as answering. Saving the same answers again isn't a change, but editing the note is.
- Answers that haven't been saved stay on the device, marked as unsaved, until they're saved or discarded, or that person's session ends for any reason, such as a sign-out, its 30 days running out, or a password changed elsewhere. The farm doesn't see a camper's until they're saved.
- A helper or a farmer who is booked answers for themselves, under Your stays.
- A new field has five Welsh names, no pitches that adjoin, and nothing ticked on any pitch.
- A pitch can have, and a party can need, an electric hook-up, level ground and room for a van. Needs are answers, and saving them is never refused for want of a pitch.
- The farm promises one need at a time, and first sees how many clashes there would be, or that it can't be done. Staff who are camping can promise their own needs, as they can pin themselves.
- A promise, a pin or unticking something on a pitch is refused if a weekend that isn't over would then have no arrangement. Unticking names the earliest such weekend. A refusal changes and mails nothing.
- Repeating a promise, or taking back one that isn't there, is accepted, and changes and mails nothing.
- A waiting request with needs shows the farm whether they could all be promised together, leaving other requests aside. While the weekend is full, they couldn't. Accepting promises nothing.
- A camper sees each of their saved needs as promised or not promised.
- While a booked stay isn't over and its confirmed pitch lacks something promised, its page and any mail sent then add "Your pitch may change, so that we can keep our promise." Neither the page nor the list of stays then calls the pitch confirmed. Ticking or unticking on a pitch mails nobody.
- If the server's clock is set back into a weekend whose promises the field can no longer keep, that weekend has no suggestion and asks for another look, until a promise is taken back or the field is put right.
- A clash is one thing that a party brings and a party next door minds. So two neighbors can have several, in both directions, and all weigh the same.
- A party that hasn't answered is taken to bring, mind and need nothing. The farmer is warned, and can still confirm.
- If answers change after a plan is confirmed, everyone keeps their pitch, and the farmer is asked to look again.
- If a confirmed pitch lacks something promised, the farm is asked to look again, on the weekend and in the list, and the weekend says who lacks what. It's also asked if ticking a pitch or taking a promise back allows fewer clashes.
- Only a pin holds a party in place, even once its weekend has begun. So a suggestion on Saturday can move a party whose tent is up.
- "Keep everyone where they are" pins each of a weekend's booked parties to its confirmed pitch, in one change, replacing any other pin that it has. A party with no confirmed pitch is left as it is. It goes by the plan that stands confirmed when the press arrives, confirms nothing, and makes ordinary pins.
- A press that would break a promise, or take the pin of a party with no confirmed pitch, is refused whole. The farm then moves that pin, takes the promise back or confirms a new plan.
- That button is there only while the weekend isn't over and some party isn't pinned to its confirmed pitch. Beside it is how many clashes there would then be. If a press would be refused, it's disabled and says why. A press with nothing left to pin is accepted and changes nothing, unless the weekend is over.
- If two people pin or unpin one party at once, or make and take back one promise, the later stands, with no warning.
- Among arrangements with equally few clashes, the suggestion moves the fewest parties from a confirmed pitch, then leaves the fewest needs unmet, and then the fewest side by side. It lists each unmet need by party.
- A past weekend shows each need as promised or not, and doesn't list those that went unmet. The owner has settled that it needn't.
- A booking that the farm makes with an email address belongs to that person, who is invited if they have no account. The address can't be changed afterward: cancel and book again.
- Adding a booking for an address with a request waiting for that weekend accepts the request, which keeps its name. The camper is mailed once, and the farm is told the name. If the weekend is full or the account is disabled, it's refused and the request goes on waiting.
- Adding one for an address that's already booked that weekend is refused, with the party's name, even if the weekend is also full. Nothing changes or is mailed. A second pitch needs another address, or none.
- Addresses match whatever their capitals or the spaces around them. A declined or canceled booking doesn't count, nor does one with no address.
- Doubles in older data can still be planned and canceled, but a request can't be accepted while its camper is booked for that weekend.
- A booking that the farm declines or cancels stays on the camper's list, marked as canceled, until they remove it. It can't be reopened, and canceling it again is refused and mails nothing.
- A camper is mailed when they're booked, declined or canceled, when a confirmed plan gives them a new pitch, and when the farm makes a promise or takes one back. Every mail about a booked stay says what's promised when it's sent, even if that's nothing. Each camper's mails are sent one at a time, so the newest about a stay says how it stands. The farm is mailed nothing: requests and changes show on its Weekends screen.
- If a camper is booked for a weekend when a mail about a declined or canceled booking for it is sent, the mail gives the standing booking's news and link instead. Having asked again doesn't count, so that camper still gets the "Sorry".
- An invitation lasts a week, and the farm can send another from People, which ends the old link and changes nothing else. It can't be deleted while its camper is booked for a weekend to come, or until every mail about their stays has gone or been given up, and the refusal says which. A mail is given up if the relay rejects it, or after three days of failing. Deleting an invitation takes its address off their other bookings. Disabling an account leaves its bookings as they are.
- While an invited camper is booked for a weekend that isn't over, "Forgot your password?" mails them a new invitation however old the last is. That lasts a week, and ends the old link. Nothing is sent within ten minutes of the last invitation, whether they or the farm asked for it. The reply is the same for every address, and "Create an account" points them there once they've given its code.
- That goes by their role, their bookings and whether they're disabled when they ask. Anyone else's invitation can be mailed again that way only within its week, and disabling someone ends theirs. A link that has been sent still works after a cancellation or a change of role.
- The guest book's search finds a weekend as it's written in its row, and sorting by weekend is in date order.
- Renaming a pitch renames it everywhere, even in past weekends.
