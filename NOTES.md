# Notes

## Open questions
Each says what the app does today.

1. **If field staff correct a loss from an undone letter, is its replacement owed?** Only if a sponsorship covers it. Correcting withdraws the entry, and the new one was never in the letter. So mending a typo in such a loss lifts the hold, though the sponsor never heard. The alternative is for a replacement that's also a loss to be owed in its place.

## Rules that always hold
| | Field staff | Supporter staff | Admins |
|-|-|-|-|
| See nests and their events | yes | yes | yes |
| Add and edit nests, and enter, correct and withdraw events | yes | no | yes |
| See and change sponsors, what they've been told, and renewals | no | yes | yes |
| Waive a loss, and erase a sponsor | no | no | yes |
| Invite and rename people, give roles and disable accounts | no | no | yes |

- Nobody gets in without an invitation. Sponsors have no accounts, and the app never writes to them.
- Field staff never see sponsors' details, or even whether a nest is sponsored.
- Marking a sponsor as told covers only the events that were shown and ticked, and only for that sponsor. A later entry stays untold, whatever its date.
- Something counts as told just if a letter in that sponsor's history covered it and wasn't undone. Their history is never rewritten.
- Nobody is asked to renew while they're owed a loss, including one from just before their start or from an undone letter. A loss at one of their nests holds the renewal of all of them.
- An owed loss stops being owed only when it's told or withdrawn, or by an admin's own act.
- A sponsor's story is in the order that things happened.
- Everyone who has a loss to hear about is listed above everyone who hasn't.
- An event is never rewritten or deleted, so "told" always means the words that were shown. A wrong one is withdrawn, and whoever was told of it is owed a correction, even if their sponsorship has since been ended, redated or removed.
- Changing a sponsorship's dates or ending it never hides an untold loss. Only an admin can remove one that has an untold loss, as when the wrong nest was entered. That clears all their untold losses at that nest, including any from an undone letter.
- No event is dated in the future, and no two nests have the same code.

## Other rules
- A sponsor's news is the events dated from the day their sponsorship starts until it's ended. So is a loss from the 90 days before the start, whenever it was entered. Any other event from those days counts if it was entered after they were signed up, since they chose the nest without knowing of it.
- A corrected entry's replacement counts as newly entered, so it's news for a later sponsor if it's from the 90 days before their start.
- A date counts as the future once it's later than today everywhere on Earth, since the colony and the office may be a day apart.
- A date before 1950 is refused as a slip.
- A loss is eggs, chicks or an adult lost, or the whole nest. An entry counts from 1 to 4 eggs or chicks.
- No other bad news holds a renewal. A death that's only in a field note doesn't, and nor does taking back good news, such as that a chick fledged.
- Events on the same day are put in a season's order, with losses last.
- An entry that's identical to one in the nest's log is refused, and a field note needs some words.
- Events needn't add up, since a visit can be missed. Chicks may hatch from eggs that nobody entered, and a lost chick that nobody saw hatch counts against the eggs.
- A nest can have several sponsors, and a sponsor several nests. A sponsorship can't start in the future.
- A sponsor with the same name and email address as another is refused as a duplicate. So is one with the same name and postal address, unless both have emails and those differ. Addresses are compared by their letters and digits alone, in any script, ignoring case. An accent or a vowel sign is part of its letter, and two blank addresses match.
- An edit is refused if it makes a new match. A pair who already matched by address can still be edited, told and renewed, but can't be given the same email.
- A sponsorship is due for renewal from 60 days before it runs out, by the date in UTC, but a request can be opened sooner. One that has run out goes on gathering news until someone ends it.
- If a loss becomes owed after a request was opened, the request stays open, and is shown as on hold until they're told.
- A renewal can be recorded while a loss is untold, and with no request, since only asking is held. The loss stays at the top of the list.
- A renewal records the new date and a note. The app keeps no amounts.
- News that someone else marks as told leaves an open story. If a second person saves before it has gone, nothing is saved, and they're told why.
- Someone whose sponsorship has ended is still owed its news up to that day, by the latest date on Earth. If it's resumed, they're owed what they missed too.
- Below those with a loss, the list has those who are owed a correction, and then the rest. Each group starts with the oldest news of its kind. A correction doesn't hold a renewal.
- A draft letter has its corrections first, each with the wrong entry's note, and then the news in order.
- Undoing a letter makes each loss in it untold again, unless that's withdrawn, whatever has happened to the sponsorship. Its other news only comes back if a sponsorship covers it. The letter stays in their history, struck out. One that an earlier release undid only brings back what a sponsorship covers.
- An admin can waive a loss that came back in that way, for that sponsor, unless one of their sponsorships covers it. That takes a reason of up to 1,000 characters, and their history shows who waived what, and why.
- Waived isn't told. No correction is owed if the loss is later withdrawn, and it's untold again if a sponsorship comes to cover it.
- An entry that was withdrawn after someone wrote about it can still be ticked, and a correction is then owed, unless they've already had it.
- A correction is never owed a second time. If the letter about a wrong entry is undone after its correction was told, and that entry is ticked again, the correction still stands. The page says to undo the correction if they've heard the entry since.
- News that arrives while a story is open, or comes back because its letter was undone, is unticked and marked as new. The button that ticks all leaves it out.
- An admin can change anyone's name on Team, their own included, to up to 100 characters that aren't blank. New drafts, and old entries and history, then show the new name, apart from "Undone by", which keeps the name of the time.
