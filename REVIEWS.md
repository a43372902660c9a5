# Reviews
Of the six bugs below, only "A very popular nest's page loses its list of sponsors" is still open. NOTES.md says what the app does today about the cases that were left for the owner.

## 2027-01-08, at f6d42e0
Three bugs, all seen on the built server. The second and third were also seen in Chromium.

**Tried, with nothing wrong:** strangers, field staff and someone demoted or disabled with a page open; a save repeated across a restart; 150 races of two fixes, a withdrawal, a tick and a mailing; a kill while busy; a book saved by the build before fixes; forms that were offline, stale or left overnight; the fix form at a phone's size; odd text and dates; picking from 130 nests; and 1,500 sponsors with 40 of the longest notes each. The slowest call took 2 seconds, for a sponsor who was owed 3,000 corrections to fixed notes.

### Bugs
1. **A letter can report deaths that the log has taken back.**
   - *Input:* Ada is told of "1 chick lost" at A1. It's corrected to 2 chicks, with the reason "Both chicks died." Before anyone writes to her, that's withdrawn, with the reason "Wrong nest. Both chicks are alive." A mailing is then prepared.
   - *Right answer:* she hears that no chick was lost, or staff are warned that the first reason no longer stands. A correction is there to leave her knowing the truth, and the log now has no loss.
   - *What it did:* her letter's only news is "We told you that on December 20, 2026, one chick was lost at nest A1. I'm sorry, but that wasn't right: Both chicks died." It isn't flagged. Once she's marked as told she's up to date and a request opens, so she's never told otherwise.

2. **One sponsor can be entered twice, and then asked to renew with a loss untold.**
   - *Input:* Ada O'Neil, ada@example.com, has an untold loss at A1. Add Ada O’Neil, with the curly apostrophe that a phone types and the same email, for B2.
   - *Right answer:* she's refused as a duplicate, as NOTES.md says of the same name and email. Neither it nor README.md says that a name's spacing or style of apostrophe counts.
   - *What it did:* it added her with no warning, said that she "has heard everything so far", and opened a request. It also accepts "Ada Lee" again with two spaces or a no-break space between the words, and a postal sponsor again with two spaces.

3. **The download puts stray apostrophes inside a letter.**
   - *Input:* a field note of three lines, `Seen today:`, `- both adults` and `- two eggs`. Prepare a mailing, and download it.
   - *Right answer:* the CSV has the letter that "Read" shows. NOTES.md says that a letter's words never change, and only allows a ' before text that a spreadsheet would run or change. This is the middle of a quoted cell that starts with "Dear".
   - *What it did:* the CSV has `'- both adults` and `'- two eggs`, which a mail merge would send to every sponsor of that nest. Nothing on the page shows it. A line that's `-Fay` or `@fay` gets one too, and so does `;+200 g`.

### For the owner to decide
Each of these was seen. Each follows a rule in NOTES.md, or is left open by them, but could hurt someone.
- **Correcting a loss's date can take the loss back for good.** Bo starts on 2027-01-05, and is told that his nest was lost on 2026-10-08. That's corrected to 2026-10-06, which is 91 days before his start. His letter says only "that wasn't right: Wrong day.", and a request opens, though the nest is still lost. If he hadn't been told yet, the correction lifts his hold and he never hears. Should the replacement be owed to whoever was owed or told the first entry?
- **A letter that's marked as sent leaves out what was told meanwhile, though the sponsor read it there too.** Tick a waiting letter's loss by hand, mark the letter as sent, undo the tick, and withdraw the loss: no correction is owed. Nor is one if the loss and its correction are both told by hand before that letter goes, so the wrong news is the last that they hear. That letter is only flagged as "Out of date".
- **Some deaths hold no renewal.** A request opens with "Found dead" untold, if that's in a field note, or is the reason for withdrawing a fledging.
- **A waiting letter keeps a typo that has been fixed,** and isn't flagged. This is the open question in NOTES.md.
- **An open "Correct it" form can undo a colleague's fix, with no warning,** if that phone was offline. The replacement then has the typo again. If its note was edited too, it's saved without showing the fix.
- **A correction can quote words that weren't in the letter.** If a note is fixed after it's ticked, the draft has the new words but the old ones are recorded. Pressing "Tick all" then records the new ones, even if the old draft had been sent. After a nest's code changes from A3 to Z3, a correction says "We told you that … at nest Z3".
- **Erasing a sponsor leaves their name in a mailing's name,** as in "Di Marsh's loss", and a mailing can't be renamed or deleted.

## 2027-01-08, at edd368b
A second review of the same code, which looked where the first hadn't. Three more bugs, all seen in Chromium on the built server. None loses data or gets around the hold.

**Tried, with nothing wrong:** inviting, withdrawing and disabling, and used or stale links; a session that ends under an open form, Back after signing out, and field staff signing in on that tab; two people renewing, redating or editing one sponsor; 100 races each of two admins demoting each other, adding one sponsor twice, renewing against ending, and sending against erasing; double clicks; browsers in Auckland and Los Angeles; the main screens at 360 pixels with very long text; a board of 1,500 renewals; books saved by 8a2a1aa and 378ddd5, with 1,200 random steps before and after each upgrade; and a store that's cut short, missing, reached through a link or opened twice. I didn't try `out/backup` or a real mail relay.

### Bugs
1. **A nest that has failed can be shown as "2 chicks fledged".**
   - *Input:* enter 2 chicks fledged on 2026-02-10, which is last season. Enter "Nest lost" on 2026-11-20, and then 2 eggs lost on 2026-11-21.
   - *Right answer:* "Empty after a loss", as it says before the last entry. A further loss can't turn a lost nest into a success. NOTES.md allows for the missed visit when the eggs were laid.
   - *What it did:* the nest's heading, its card and the drawing on its sponsor's page all go back to "2 chicks fledged", and the filter "Empty after a loss" no longer finds it. It says the same with no "Nest lost", whenever a season's first entry is eggs or chicks lost and last season's chicks fledged.

2. **A nest is shown as "Pair at the nest" after both adults are lost.**
   - *Input:* enter "Pair back for the season" on 2026-10-01, and "Adult lost" on 2026-10-10 and 2026-10-12.
   - *Right answer:* anything but a pair. Nests says that it shows "the colony, as the field team last found it", and supporter staff write with that picture beside the story.
   - *What it did:* its card says "Pair at the nest", just above "Adult lost", and its sponsor's page draws two living adults.

3. **A very popular nest's page loses its list of sponsors.**
   - *Input:* one nest has 1,500 sponsors, as in the project's own large test, and 150 daily field notes of 200 characters that they haven't been told of. Supporter staff open the nest's page. It also happens with 55 notes of 1,000 characters.
   - *Right answer:* the page lists its sponsors and offers "Mail those with news". README.md gives no limit for it, and the list only shows headlines and dates.
   - *What it did:* the server answers 507, for want of memory. The list and the button are missing, and the page only says that it "couldn't be brought up to date. It will keep trying." With 120 notes it works, but the list is 60 MB of JSON.

### For the owner to decide
Each of these was seen. Each follows a rule in NOTES.md, or is left open by them, but could hurt someone.
- **A mailing's buttons can tick letters that never went.** Search for "Bo", so that only his letter shows, and "Tick all" also ticks Ada's. Or download the letters, and then give a postal sponsor an email: "Tick the 2 with an email" takes them in, though the CSV had no email for them, and marking it as sent lifts their hold. The form that confirms it names nobody, and a slip can only be undone one sponsor at a time.
- **A correction can go out alone, after its replacement.** A lost nest's date is corrected, and only the new entry is ticked, which lifts the hold. The next mailing's whole news is then "We told you that on December 20, 2026, nest L1 was lost. I'm sorry, but that wasn't right: My mistake." The nest is still lost.
- **An admin can clear a loss without knowing of it.** The question under "Remove it as a mistake" never mentions an untold loss. One that's entered while the question is open is cleared too, and the history doesn't name it.
- **A reload forgets which news is new.** A loss arrives after the draft was read, and is marked as new. After a reload it isn't, and "Tick the 2 from before" has become "Tick all 3". A phone may reload a tab while someone is in their mail.
- **Back puts people who were left out into a new mailing again.** Untick Ada, look at Sponsors, and go Back. She's ticked, and the notice only mentions the mailing's name.
- **The nest picker doesn't put an exact code first.** With nests "1 · Beach 2" and "2 · Beach 1", typing 2 and pressing Enter picks nest 1.
- **A nest's code can be entered again with other spacing.** "A 1" and "A-1" are accepted beside A1, and so is A1 with an invisible space. A loss entered there wouldn't reach A1's sponsors, and a nest can't be deleted or merged.
- **Last season's chicks are still counted if their fledging was missed,** until "Pair back for the season" is entered. A year on, new eggs make it "2 chicks and 2 eggs".
