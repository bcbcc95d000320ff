# Notes

## Open questions

None.

## Rules that must always hold

Who may see and do what ("the farm" is the farmer and any helpers):

- A visitor can only join, sign in or reset a password.
- A camper sees only their own bookings, answers, promises and confirmed pitch. They never see a suggestion, a pin, what's left to promise, or anything about another party. Their pitch is chosen from everyone's answers, so it may hint at those, but they aren't told who or why.
- A camper can ask for a weekend, answer the questionnaire and cancel their own booking.
- Only the farm makes or accepts a booking, pins a party, makes a promise or confirms a plan, and a helper may do all of that, even for their own stay. The farm sees everyone's answers.
- Nobody changes a camper's answers but that camper, even if the camper is a helper or a farmer. The farm answers only for a party with no account.
- Only the farmer names the pitches, records which ones adjoin and what each has, and gives out roles.

Bookings:

- A weekend never has more than five parties booked. A request holds no place until the farm accepts it, so a stranger can't fill the field.
- No change gives a camper a second booked place on one weekend, even when people act at once.
- Booking a camper who has asked never loses or alters their answers, and the suggestion counts them.
- A booked stay has begun once its Saturday starts in Wales. From then on only the farm can cancel it, and nothing that its camper does takes it out of the guest book while it's booked. Until the weekend is over, its page says to speak to the farm in place of its button, and a press on an older screen is refused in the same words, for staff under Your stays too. A request or a canceled booking hasn't begun, so its camper can remove it.
- Nothing about a weekend changes once it's over. It never blocks a change to the field, or shows a need as unmet because of one.

Plans:

- No two parties share a pitch, or are pinned to the same one.
- For every weekend that isn't over, some arrangement keeps all of its pins and promises together, even when people act at once.
- A promise is only for a need that a booked party has ticked. It ends when the need is unticked or the booking is canceled, and ticking again doesn't bring it back.
- A suggestion keeps every pin and promise, and no arrangement that keeps them has fewer clashes.
- A plan can't be confirmed if someone's answers changed after it was shown, even if they were changed back. Nor can it if different parties are now booked, if different pitches now adjoin, or if it goes against a pin or a promise.
- A party's confirmed pitch changes only when the farm confirms another plan.
- "Keep everyone where they are" pins each booked party to its own confirmed pitch and nowhere else, going by the plan that stands when the press arrives. It makes ordinary pins, in one change, and they replace any that those parties had. It touches no other party, confirms nothing and mails nobody. A press is refused whole if it would break a promise or take the pin of a party with no confirmed pitch, and one with nothing left to pin is accepted. The button is there only while the weekend isn't over and someone is left to pin. Beside it is how many clashes there would then be, or else it's disabled and says why.
- Until their weekend is over, a camper is never given a pitch beside a promise that it doesn't keep, without a warning. Their page and any mail sent then add "Your pitch may change, so that we can keep our promise.", and neither the page nor the list of stays calls the pitch confirmed. That's all that a camper learns of what any pitch has.

Mail and invitations:

- Nobody who is booked for a weekend is mailed that we can't have them. A mail about their declined or canceled booking gives the standing booking's news and link instead. A camper who has only asked again gets the "Sorry".
- Deleting an invitation never loses a mail that's owed.
- An expired invitation to be a helper or a farmer comes back only if the farm sends it again.

## Other rules

Weekends and bookings:

- A weekend runs from Friday to Sunday, and is over at midnight on Sunday in Wales. It can be booked up to 52 weekends ahead.
- A camper can ask for a weekend even if it's full, or if they were declined before, but not while they have a request or a booking for it.
- A booking that the farm makes with an email address belongs to that person, and is refused if their account is disabled. Addresses match whatever their capitals or the spaces around them. The address can't be changed afterward: cancel and book again.
- Adding a booking for an address with a request waiting for that weekend accepts the request, which keeps its name. The camper is mailed once, and the farm is told the name. If that's refused, the request goes on waiting.
- Adding one for an address that's already booked that weekend is refused, with the party's name, even if the weekend is also full. A second pitch needs another address, or none.
- A booking that the farm declines or cancels stays on the camper's list, marked as canceled, until they remove it. It can't be reopened or canceled again.
- The guest book's search finds a weekend as it's written in its row, and sorting by weekend is in date order.

Answers:

- Saving with nothing ticked counts as answering. Saving the same answers again isn't a change, but editing the note is.
- Needs are answers, and saving them is never refused for want of a pitch.
- Answers that haven't been saved stay on the device, marked as unsaved, until they're saved or discarded, or that person's session ends for any reason, such as a sign-out, its 30 days running out, or a password changed elsewhere. The farm doesn't see a camper's until they're saved.

Suggestions, pins and promises:

- Two neighbors can have several clashes, in both directions, and all weigh the same.
- Among arrangements with equally few clashes, the suggestion moves the fewest parties from a confirmed pitch, then leaves the fewest needs unmet, and then the fewest side by side. It lists each unmet need by party, until the weekend is over.
- Only a pin holds a party in place. So a suggestion on Saturday can move a party whose tent is up.
- A party that hasn't answered is taken to bring, mind and need nothing. The farm is warned, and can still confirm.
- The farm is asked to look again, on the weekend and in the list, whenever the suggestion no longer agrees with the confirmed plan. That includes new answers, a confirmed pitch that lacks something promised, and fewer clashes after a tick on a pitch or a promise taken back. The weekend says what has changed, and who lacks what.
- The farm promises one need at a time, and first sees how many clashes there would be, or that it can't be done. The camper and the farm see each saved need as promised or not, even once the weekend is over.
- A waiting request with needs shows the farm whether they could all be promised together, leaving other requests aside. While the weekend is full, they couldn't. Accepting promises nothing.
- A promise, a pin or unticking something on a pitch is refused if a weekend that isn't over would then have no arrangement. Unticking names the earliest such weekend.
- Repeating a promise, or taking back one that isn't there, is accepted, and changes and mails nothing.
- If two people pin or unpin one party at once, or make and take back one promise, the later stands, with no warning.
- If the server's clock is set back into a weekend whose promises the field can no longer keep, that weekend has no suggestion and asks for another look, until a promise is taken back or the field is put right.
- Renaming a pitch renames it everywhere, even in past weekends.

Mail and invitations:

- A camper is mailed when they're booked, declined or canceled, when a confirmed plan gives them a new pitch, and when the farm makes a promise or takes one back. A change to the field mails nobody, and a refusal changes and mails nothing. The farm is mailed nothing: requests and changes show on its Weekends screen.
- Every mail about a booked stay says what's promised when it's sent, even if that's nothing. Each camper's mails are sent one at a time, so the newest about a stay says how it stands.
- An invitation lasts a week, and the farm can send another from People, which ends the old link. Disabling someone ends their link, but a cancellation or a change of role doesn't.
- "Forgot your password?" mails an invited camper a new invitation however old the last is, if they're then booked for a weekend that isn't over and aren't disabled. That lasts a week and ends the old link, and "Create an account" points them to it once they've given its code. Anyone else's invitation is mailed again that way only within its week. Nothing is sent within ten minutes of the last invitation, whoever asked for it, and the reply is the same for every address.
- An invitation can't be deleted while its camper is booked for a weekend to come, or until every mail about their stays has gone or been given up, and the refusal says which. Deleting it takes its address off their bookings.
