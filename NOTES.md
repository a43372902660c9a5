# Notes
No question about the spec is open.

## Rules that always hold
| | Field staff | Supporter staff | Admins |
|-|-|-|-|
| See nests and their events | yes | yes | yes |
| Add and edit nests, and enter, fix, correct and withdraw events | yes | no | yes |
| See and change sponsors, what they've been told, mailings and renewals | no | yes | yes |
| Waive a loss, and erase a sponsor | no | no | yes |
| Invite and rename people, give roles and disable accounts | no | no | yes |

- Nobody gets in without an invitation. Sponsors have no accounts, and the app never writes to them.
- Field staff never see sponsors' details or mailings, or even whether a nest is sponsored.
- A sponsor's story is in the order that things happened, and everyone who has a loss to hear about is listed above everyone who hasn't.
- Marking a sponsor as told covers only what was shown and ticked, and only for that sponsor. A later entry stays untold, whatever its date.
- "Told" means the words as they were when they were ticked, or when their mailing was prepared, even if a note, a reason or an ending has changed since.
- Something counts as told just if a letter in that sponsor's history covered it and wasn't undone. Their history is never rewritten.
- A mailing tells only what that sponsor's letter held, and only once it's marked as sent. A letter's words and news never change, and it never waits again once it's sent or dropped. A mailing is never renamed or deleted.
- A sponsor has at most one waiting letter. Erasing them erases their letters from every mailing.
- Nobody is asked to renew while they're owed a loss, including one from just before their start, from an undone letter or in a waiting letter. A loss at one of their nests holds the renewal of all of them.
- An owed loss stops being owed only when it's told or withdrawn, or an admin waives it, removes its sponsorship or erases the sponsor. Changing a sponsorship's dates or ending it never hides one.
- An event is never deleted. A wrong one is withdrawn, and whoever was told of it is owed a correction, even if their sponsorship has since been ended, redated or removed.
- Only a fix rewrites an event. It changes just the note, keeps the words that it replaces, and never changes which news anyone is owed.
- No event is dated in the future, and no two nests have the same code.

## Other rules
### The log
- A date counts as the future once it's later than today everywhere on Earth, since the colony and the office may be a day apart. A date before 1950 is refused as a slip.
- An entry counts from 1 to 4 eggs or chicks. Events on the same day are put in a season's order, with losses last.
- An entry or a fix is refused if it would be identical to an entry that stands in that nest's log, as that now reads, or would leave a field note blank.
- A fix needs no reason, and can be made any number of times. The log shows the entry once, with who entered it and who last fixed it. A fix is refused if the note is unchanged or over 1,000 characters, or the entry has been withdrawn or corrected.
- A fix is also refused if the note has been fixed since the form was opened, by anyone, even back to the same words. The form keeps what was typed and shows how the note now reads, and only a button beside those words can save over them.

### A nest's state
- It's worked out from the log, and shown in words and a drawing on the nest's card, its page and its sponsors' pages.
- Events needn't add up, since a visit can be missed. Chicks may hatch from eggs that nobody entered, and a lost chick that nobody saw hatch counts against the eggs.
- A new season starts when the pair is back, or with an entry about eggs or chicks if the last such entry is more than 180 days older. Earlier eggs, chicks and fledglings then no longer count.
- No loss changes "Empty after a loss" to anything else.
- Losing an adult changes only "Pair at the nest" and "Nothing seen yet". They become "An adult was lost", with no adults drawn, and later entries follow on as they would from a pair.

### Sponsors and the team
- A nest can have several sponsors, and a sponsor several nests. A sponsorship can't start in the future.
- A sponsor is refused as a duplicate if their name and email match another's, or if their name and postal address do and they don't have two different emails.
- Names and addresses are compared by their letters and digits alone, in any script, ignoring case. An accent or a vowel sign is part of its letter, and two that have no letters or digits match, as blank addresses do.
- An edit is refused if it makes a new match. A saved pair who already match can be edited, but if they only match by address, they can't be given the same email.
- A nest's page lists its sponsors by name, including those who have ended, and anyone who is still owed its news after their sponsorship was removed.
- An admin can demote or disable another, and can change anyone's name to up to 100 characters that aren't blank. New drafts, and old entries and history, then show the new name, apart from "Undone by", which keeps the name of the time.

### Whose news it is
- A sponsor's news is the events dated from the day their sponsorship starts until the day it's ended, by the latest date on Earth. One that has only run out goes on gathering news, and one that's resumed is owed what it missed.
- A loss from the 90 days before the start is their news too, whenever it was entered. Any other event from those days counts if it was entered after they were signed up. A corrected entry's replacement counts as newly entered, and a fixed entry doesn't.
- Below those with a loss, the list has those who are owed a correction, and then the rest. Each group starts with the oldest news of its kind.

### An open story
- Untold news has its words as they read now. If they change while the story is open, it shows the new ones, isn't marked as new, and keeps its tick.
- News that arrives, or comes back because its letter was undone, is unticked and marked as new. The button that ticks all leaves it out.
- News that someone else marks as told leaves the story. If a second person saves before it has gone, nothing is saved, and they're told why.
- An entry that was withdrawn after someone wrote about it can still be ticked, and a correction is then owed.

### Corrections
- A draft has its corrections first, and then the news in order. Each quotes the wrong entry's note as that sponsor was told it, under the nest's current code.
- If a replacement is itself corrected or withdrawn, an untold correction gives only the latest reason, however long the chain and whatever its kinds.
- If a loss stands at the end of that chain, and for any reason isn't in that sponsor's untold story, the correction ends as in "Our log now says that on December 19, 2026, nest A1 was lost." That leaves out the loss's note, and marks nothing as told. A reason that ends in a letter or a digit gets a period before it.
- A correction that's been told is never owed again, even if the log takes back its reason or its ending, or the wrong entry is undone and ticked again. In that last case, the page says to undo the correction if they've heard the entry since.
- A chain stops at a correction that an earlier release saved with no link to its replacement.

### Undone letters
- Undoing a letter makes each loss in it untold again, unless that's withdrawn, whatever has happened to the sponsorship. Its other news only comes back if a sponsorship covers it, as does everything in a letter that an earlier release undid. The letter stays in their history, struck out.
- If such a loss is corrected to another loss, before or after the undo, the replacement is owed in its place, and so on, even if the first had been told again. Correcting it to anything else, such as a field note, ends that, and so did any correction from before the app had mailings.
- An admin can waive a loss that came back in either way, for that sponsor, unless one of their sponsorships covers it. That takes a reason of up to 1,000 characters, and their history shows who waived what, and why.
- Waived isn't told. No correction is owed if the loss is later withdrawn, and it's untold again if a sponsorship comes to cover it. It stays waived if it's corrected, or if a letter from before the waiver is undone.
- Removing a sponsorship clears all their untold losses at that nest, including any from an undone letter.

### Renewals
- A sponsorship is due from 60 days before it runs out, by the date in UTC, but a request can be opened sooner.
- Only a loss holds a request. A correction doesn't, even one that takes back good news.
- If a loss becomes owed after a request was opened, the request stays open, and is shown as on hold until they're told.
- A renewal records the new date and a note, and no amount. It can be recorded with no request, and while a loss is untold, since only asking is held.

### Mailings
- A mailing is for everyone with something to hear, those with a loss, or those whose story has something from one nest, even if they no longer sponsor it. Staff can leave people out. Its name has up to 100 characters, and needn't be unique.
- Each letter is the draft of that sponsor's whole story, signed by whoever prepared it. Anyone who has a letter waiting by then, or nothing to hear, is left out. An empty mailing is refused.
- A mailing's page and its download have the letters that hold a loss first, and each group is in order of name. Both use the sponsor's current name and details.
- A waiting letter is flagged as out of date while its news, or a note, a reason or an ending in it, differs from the sponsor's story, and more strongly if it's missing a loss. A new name for a sponsor or a nest isn't a difference. A flagged letter can be downloaded and marked as sent.
- The download has only the waiting letters. Its first column has each letter exactly as "Read" shows it, and a note never runs as a formula. In the other columns, text that a spreadsheet would run, or change as a number, has a ' put before it.
- Each button that ticks a group of letters replaces the ticks. A tick stays if a colleague sends or drops that letter, so that the save is refused.
- Marking as sent by email needs an email, and by post anything in "Address or phone". If a ticked letter lacks that, or is no longer waiting, nothing is saved, and the refusal names those sponsors: the first 20, and how many more.
- A sent letter goes in that sponsor's history, naming the mailing. It covers what it held, even what has since been withdrawn or stopped being theirs, less what they've been told meanwhile. If that leaves nothing, it counts as sent, with no line of history.
