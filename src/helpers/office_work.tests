// What supporter staff do for one sponsor, and what they see, for any test to use.
import calls { Edit, ExportCall, Seen }
import test_tabs { BrowserTab }
import server/scenarios { TestClient }
import ../../share/news { News }
import ../../share/renewal_stage { RenewalStage }
import ../book { Contact, Term }
import ../history { Line }
import ../letters
import ../renewals
import ../sponsors
import ../sponsorships { SponsoredNest, Standing }
import ../story { Story }
import ./field_work { day }

pub fn term(starts: Str = "2026-10-01", paid_until: Str = "2027-03-31") -> Term {
  Term { starts: day(starts), paid_until: day(paid_until) }
}

// This ran out a month before a scene starts.
pub fn past_year() -> Term { term("2026-02-01", "2027-02-01") }

pub fn new_sponsor(
  staff: TestClient,
  name: Str,
  nest_id: Str,
  starts: Str = "2026-10-01",
  paid_until: Str = "2027-03-31",
) -> Text {
  staff.send(Server.sponsors.add(Contact { name }, nest_id, term(starts, paid_until)))
}

pub fn change_contact(staff: TestClient, id: Str, change: fn(edit Contact)) {
  was = staff.send(Server.sponsors.contact_of(id))
  var now = copy was
  change(edit now)
  _ = staff.send(Server.sponsors.edit_contact(id, Edit.of(was, now)))
}

// ## Their story

pub fn tell(staff: TestClient, sponsor_id: Str, ids: List<Text>) {
  staff.send(Server.letters.mark_told(sponsor_id, ids, :email, ""))
}

pub fn story_of(staff: TestClient, sponsor_id: Str) -> Story {
  staff.send(Server.story.to_tick(sponsor_id))
}

pub fn to_hear(staff: TestClient, sponsor_id: Str) -> List<Text> {
  story_of(staff, sponsor_id).untold.map(item => item.headline())
}

pub fn to_hear_with_nests(staff: TestClient, sponsor_id: Str) -> List<Text> {
  story_of(staff, sponsor_id).untold.map(item => "{item.nest_code} {item.headline()}")
}

pub fn notes_to_hear(staff: TestClient, sponsor_id: Str) -> List<Text> {
  story_of(staff, sponsor_id).untold.map(item => item.report.note)
}

// Copies the draft from a sponsor's page.
pub fn draft_on(tab: BrowserTab) -> Text {
  tab.click("A draft to start from")
  tab.click("Copy the draft")
  tab.copied() else panic("nothing was copied")
}

// ## Their history

pub fn newest_line(staff: TestClient, sponsor_id: Str) -> Line {
  copy staff.send(Server.history.of_sponsor(sponsor_id))[0]
}

// What their newest line covered, which has to be a letter.
pub fn last_told(staff: TestClient, sponsor_id: Str) -> List<News> {
  :letter(letter) = newest_line(staff, sponsor_id).act else panic("that isn't a letter")
  letter.covered
}

// The call that undoes their newest line. A test may keep it, and send it once that's no longer so.
pub fn undoing_newest(staff: TestClient, sponsor_id: Str) -> ExportCall<()> {
  Server.letters.undo(sponsor_id, newest_line(staff, sponsor_id).id)
}

// ## Their renewals
// With no `nest_id`, each of these is about their first nest.

fn card_of(staff: TestClient, sponsor_id: Str, nest_id: Str?) -> SponsoredNest {
  cards = staff.send(Server.sponsorships.of_sponsor(sponsor_id))
  copy (cards.first_where(it => nest_id is none or it.standing.nest_id == nest_id)
    else panic("that nest isn't theirs"))
}

// A sponsorship, as a fresh screen would show it.
pub fn seen_now(staff: TestClient, sponsor_id: Str, nest_id: Str? = none) -> Seen<Standing> {
  Seen.of(card_of(staff, sponsor_id, nest_id).standing)
}

pub fn stage_of(staff: TestClient, sponsor_id: Str) -> RenewalStage {
  card_of(staff, sponsor_id, nest_id: none).stage
}

pub fn ask(staff: TestClient, sponsor_id: Str, nest_id: Str? = none) {
  staff.send(Server.renewals.open_request(seen_now(staff, sponsor_id, nest_id)))
}

pub fn expect_held(staff: TestClient, sponsor_id: Str, nest_id: Str? = none) {
  name = staff.send(Server.sponsors.contact_of(sponsor_id)).name
  expect ask(staff, sponsor_id, nest_id) fails e
    and e.message == "{name} hasn't been told of a loss. Tell them before you ask them to renew."
}
