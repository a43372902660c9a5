# Notes

## Open questions
Each says what the app does today.

1. **Should a draft that has only the correction ticked name the loss that replaced it?** It doesn't while that loss is in their untold story, so the letter takes the first loss back and says no more. The replacement stays at the top of the list, and holds their renewal, until it's told. The alternative is to add "Our log now says…" whenever the draft leaves the replacement out.

## Rules that always hold
| | Field staff | Supporter staff | Admins |
|-|-|-|-|
| See nests and their events | yes | yes | yes |
| Add and edit nests, and enter, fix, correct and withdraw events | yes | no | yes |
| See and change sponsors, what they've been told, mailings and renewals | no | yes | yes |
| Waive a loss, and erase a sponsor | no | no | yes |
| Invite and rename people, give roles and disable accounts | no | no | yes |

- Nobody gets in without an invitation. Sponsors have no accounts, and the app never writes to them.
- Field staff never see sponsors' details or mailings, or even whether a nest is sponsored.
- Marking a sponsor as told covers only the events that were shown and ticked, and only for that sponsor. A later entry stays untold, whatever its date.
- A mailing marks as told only what that sponsor's letter held when it was prepared, and only once someone marks it as sent. A letter's words and news never change.
- A sponsor has at most one waiting letter. Erasing them erases their letters from every mailing.
- Something counts as told just if a letter in that sponsor's history covered it and wasn't undone. Their history is never rewritten.
- Nobody is asked to renew while they're owed a loss, including one from just before their start, from an undone letter or in a waiting letter. A loss at one of their nests holds the renewal of all of them.
- An owed loss stops being owed only when it's told or withdrawn, or by an admin's own act.
- A sponsor's story is in the order that things happened.
- Everyone who has a loss to hear about is listed above everyone who hasn't.
- A fix changes only an entry's note, and never its kind, date, count or nest. It never changes which news anyone is owed, so it neither starts nor lifts a hold.
- "Told" always means the words that were shown, even if the note has since been fixed, or a correction's reason or ending has changed.
- An event is never deleted or otherwise rewritten, and a fix keeps the words that it replaces. A wrong one is withdrawn, and whoever was told of it is owed a correction, even if their sponsorship has since been ended, redated or removed.
- Changing a sponsorship's dates or ending it never hides an untold loss. Only an admin can remove one that has an untold loss, as when the wrong nest was entered. That clears all their untold losses at that nest, including any from an undone letter.
- No event is dated in the future, and no two nests have the same code.

## Other rules
- A sponsor's news is the events dated from the day their sponsorship starts until it's ended. So is a loss from the 90 days before the start, whenever it was entered. Any other event from those days counts if it was entered after they were signed up, since they chose the nest without knowing of it.
- A corrected entry's replacement counts as newly entered, so it's news for a later sponsor if it's from the 90 days before their start.
- A date counts as the future once it's later than today everywhere on Earth, since the colony and the office may be a day apart.
- A date before 1950 is refused as a slip.
- A loss is eggs, chicks or an adult lost, or the whole nest. An entry counts from 1 to 4 eggs or chicks.
- No other bad news holds a renewal. A death that's only in a field note doesn't, and nor does taking back good news, such as that a chick fledged.
- Events on the same day are put in a season's order, with losses last.
- An entry that's identical to one in the nest's log is refused, and a field note needs some words.
- Events needn't add up, since a visit can be missed. Chicks may hatch from eggs that nobody entered, and a lost chick that nobody saw hatch counts against the eggs.
- No loss changes "Empty after a loss" to anything else.
- An entry about eggs or chicks starts a new season if the last such entry is more than 180 days older. Earlier eggs, chicks and fledglings then no longer count, wherever the nest's state shows.
- Losing an adult turns "Pair at the nest" or "Nothing seen yet" into "An adult was lost", with no adults drawn. Later entries follow on as they would from a pair. It changes no other state.
- A nest's state is in words beside its drawing, on its card, its page and its sponsors' pages.
- A nest can have several sponsors, and a sponsor several nests. A sponsorship can't start in the future.
- A sponsor with the same name and email address as another is refused as a duplicate. So is one with the same name and postal address, unless both have emails and those differ. Names and addresses are compared by their letters and digits alone, in any script, ignoring case. An accent or a vowel sign is part of its letter, and two that have no letters or digits match, as blank addresses do.
- An edit is refused if it makes a new match. A saved pair who already match can still be edited, told and renewed, but a pair who only match by address can't be given the same email.
- A sponsorship is due for renewal from 60 days before it runs out, by the date in UTC, but a request can be opened sooner. One that has run out goes on gathering news until someone ends it.
- If a loss becomes owed after a request was opened, the request stays open, and is shown as on hold until they're told.
- A renewal can be recorded while a loss is untold, and with no request, since only asking is held. The loss stays at the top of the list.
- A renewal records the new date and a note. The app keeps no amounts.
- News that someone else marks as told leaves an open story. If a second person saves before it has gone, nothing is saved, and they're told why.
- Someone whose sponsorship has ended is still owed its news up to that day, by the latest date on Earth. If it's resumed, they're owed what they missed too.
- Below those with a loss, the list has those who are owed a correction, and then the rest. Each group starts with the oldest news of its kind. A correction doesn't hold a renewal.
- A draft letter has its corrections first, each with the wrong entry's note as that sponsor was told it, and then the news in order.
- If a replacement is itself corrected or withdrawn, a correction that's still untold gives only the latest reason, however long the chain and whatever its kinds. A chain is only followed as far as a correction that an earlier release saved.
- If a loss stands at the end of that chain, and isn't in that sponsor's untold story, the correction ends as in "Our log now says that on December 19, 2026, nest A1 was lost." That's so whether the loss was told, was waived or was never their news. The sentence leaves out the loss's note, and marks nothing as told. A reason that ends in a letter or a digit gets a period before it.
- If a correction's reason or ending changes while a story is open, the story shows the new words. It isn't marked as new, and a tick on it stays. It's recorded as told in the words that it had when it was ticked.
- Undoing a letter makes each loss in it untold again, unless that's withdrawn, whatever has happened to the sponsorship. Its other news only comes back if a sponsorship covers it. The letter stays in their history, struck out. One that an earlier release undid only brings back what a sponsorship covers.
- If a loss from an undone letter is corrected, before or after the undo, a replacement that's also a loss is owed in its place, and so on if that's corrected. A correction that an earlier release saved isn't followed.
- That replacement is owed even if the loss had been told again, along with the correction, and even if no sponsorship covers it.
- If such a loss is corrected to a field note, that ends what was owed. A loss that then corrects the note is owed only if a sponsorship covers it.
- An admin can waive a loss that came back in either way, for that sponsor, unless one of their sponsorships covers it. That takes a reason of up to 1,000 characters, and their history shows who waived what, and why.
- Waived isn't told. No correction is owed if the loss is later withdrawn, and it's untold again if a sponsorship comes to cover it. It stays waived if it's corrected, or if a letter from before the waiver is undone.
- An entry that was withdrawn after someone wrote about it can still be ticked, and a correction is then owed, unless they've already had it.
- A correction is never owed a second time. If the letter about a wrong entry is undone after its correction was told, and that entry is ticked again, the correction still stands. The page says to undo the correction if they've heard the entry since.
- News that arrives while a story is open, or comes back because its letter was undone, is unticked and marked as new. The button that ticks all leaves it out.
- An admin can change anyone's name on Team, their own included, to up to 100 characters that aren't blank. New drafts, and old entries and history, then show the new name, apart from "Undone by", which keeps the name of the time.

### Fixing a typo
- A fix needs no reason, and a note can be fixed any number of times. The log shows the entry once, in its place, with the new words, who entered it and who last fixed it. A fixed entry doesn't count as newly entered.
- Whoever has yet to hear of it gets the new words in their story, their draft and any mailing that's prepared afterwards. So does someone whose letter about it is undone. A letter that's already waiting keeps the old words.
- A fix is refused if the note is unchanged or over 1,000 characters, if it leaves a field note blank, if it makes the entry identical to another that stands in that nest's log, or if the entry has been withdrawn or corrected. An entry's earlier words don't count when looking for an identical one.
- It's also refused if the note has been fixed since the form was opened, even back to the same words, or by the same person in another tab. The form keeps what was typed and shows how the note now reads. Only a button beside those words can then save over them.
- If a note is fixed while a story is open, the story shows the new words. It isn't marked as new, and a tick on it stays. It's recorded as told in the words that it had when it was ticked.

### Mailings
- A mailing is for everyone with something to hear, those with a loss, or those whose story has something from one nest, even if they no longer sponsor it. Staff can leave people out. Its name has up to 100 characters, and needn't be unique.
- Each letter is the draft of that sponsor's whole story when the mailing is prepared, signed by whoever prepared it. Anyone who has a letter waiting by then, or nothing to hear, is left out. An empty mailing is refused.
- A mailing's page and its download have the letters that hold a loss first, and each group is in order of name. Both use the sponsor's current name and details, though the letter keeps its greeting.
- A waiting letter is out of date if the sponsor's story has gained or lost any news, or while a note in it, or a correction's reason or ending, differs from that story. It's flagged more strongly if it's missing a loss, which different words alone never cause. Renaming a sponsor or a nest doesn't flag it. A flagged letter can still be downloaded and marked as sent.
- The download has only the waiting letters. Its first column has each letter exactly as "Read" shows it, and a note never runs as a formula. In the other columns, text that a spreadsheet would run, or change as a number, has a ' put before it.
- Marking as sent by email needs an email, and by post anything in "Address or phone". If a ticked letter lacks that, or is no longer waiting, nothing is saved, and the refusal names those sponsors: the first 20, and how many more.
- Each button that ticks a group of letters replaces the ticks, on every page of the list. A tick stays if a colleague sends or drops that letter, so that the save is refused.
- A sent letter goes in that sponsor's history, naming the mailing. It covers what it held, even what has since been withdrawn or stopped being theirs, less what they've been told meanwhile. If that leaves nothing, it counts as sent, with no line of history.
- A letter that was sent or dropped never waits again, even if it's undone. A mailing is never renamed or deleted, even if all its sponsors are erased.
- A nest's page lists its sponsors by name, including those who have ended, and anyone who is still owed its news after their sponsorship was removed.
