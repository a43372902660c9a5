# Reviews

## 2027-01-08, at f6d42e0
Three bugs, all seen on the built server. The second and third were also seen in Chromium.

**Tried, with nothing wrong:** strangers, field staff and someone demoted or disabled with a page open; a save repeated across a restart; 150 races of two fixes, a withdrawal, a tick and a mailing; a kill while busy; a book saved by the build before fixes; forms that were offline, stale or left overnight; the fix form at a phone's size; odd text and dates; picking from 130 nests; and 1,500 sponsors with 40 of the longest notes each. The slowest call took 2 seconds, for a sponsor who was owed 3,000 corrections to fixed notes.

### Bugs
1. **A letter can report deaths that the log has taken back.**
   - *Input:* Ada is told of "1 chick lost" at A1. It's corrected to 2 chicks, with the reason "Both chicks died." Before anyone writes to her, that's withdrawn, with the reason "Wrong nest. Both chicks are alive." A mailing is then prepared.
   - *Right answer:* she hears that no chick was lost, or staff are warned that the first reason no longer stands. A correction is there to leave her knowing the truth, and the log now has no loss.
   - *What it did:* her letter's only news is "We told you that on December 20, 2026, one chick was lost at nest A1. I'm sorry, but that wasn't right: Both chicks died." It isn't flagged. Once she's marked as told she's up to date and a request opens, so she's never told otherwise.

2. **One sponsor can be entered twice, and then asked to renew with a loss untold.**
   - *Input:* Ada O'Neil, ada@example.com, has an untold loss at A1. Add Ada O’Neil, with the curly apostrophe that a phone types and the same email, for B2.
   - *Right answer:* she's refused as a duplicate, as NOTES.md says of the same name and email. Neither it nor README.md says that a name's spacing or style of apostrophe counts.
   - *What it did:* it added her with no warning, said that she "has heard everything so far", and opened a request. It also accepts "Ada Lee" again with two spaces or a no-break space between the words, and a postal sponsor again with two spaces.

3. **The download puts stray apostrophes inside a letter.**
   - *Input:* a field note of three lines, `Seen today:`, `- both adults` and `- two eggs`. Prepare a mailing, and download it.
   - *Right answer:* the CSV has the letter that "Read" shows. NOTES.md says that a letter's words never change, and only allows a ' before text that a spreadsheet would run or change. This is the middle of a quoted cell that starts with "Dear".
   - *What it did:* the CSV has `'- both adults` and `'- two eggs`, which a mail merge would send to every sponsor of that nest. Nothing on the page shows it. A line that's `-Fay` or `@fay` gets one too, and so does `;+200 g`.

### For the owner to decide
Each of these was seen. Each follows a rule in NOTES.md, or is left open by them, but could hurt someone.
- **Correcting a loss's date can take the loss back for good.** Bo starts on 2027-01-05, and is told that his nest was lost on 2026-10-08. That's corrected to 2026-10-06, which is 91 days before his start. His letter says only "that wasn't right: Wrong day.", and a request opens, though the nest is still lost. If he hadn't been told yet, the correction lifts his hold and he never hears. Should the replacement be owed to whoever was owed or told the first entry?
- **A letter that's marked as sent leaves out what was told meanwhile, though the sponsor read it there too.** Tick a waiting letter's loss by hand, mark the letter as sent, undo the tick, and withdraw the loss: no correction is owed. Nor is one if the loss and its correction are both told by hand before that letter goes, so the wrong news is the last that they hear. That letter is only flagged as "Out of date".
- **Some deaths hold no renewal.** A request opens with "Found dead" untold, if that's in a field note, or is the reason for withdrawing a fledging.
- **A waiting letter keeps a typo that has been fixed,** and isn't flagged. This is the open question in NOTES.md.
- **An open "Correct it" form can undo a colleague's fix, with no warning,** if that phone was offline. The replacement then has the typo again. If its note was edited too, it's saved without showing the fix.
- **A correction can quote words that weren't in the letter.** If a note is fixed after it's ticked, the draft has the new words but the old ones are recorded. Pressing "Tick all" then records the new ones, even if the old draft had been sent. After a nest's code changes from A3 to Z3, a correction says "We told you that … at nest Z3".
- **Erasing a sponsor leaves their name in a mailing's name,** as in "Di Marsh's loss", and a mailing can't be renamed or deleted.
