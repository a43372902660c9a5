// What supporter staff do for one sponsor, and what they see, for any test to use.
import calls { Edit, Seen }
import server/scenarios { TestClient }
import ../../share/renewal_stage { RenewalStage }
import ../book { Contact, Term }
import ../letters
import ../renewals
import ../sponsors
import ../sponsorships { SponsoredNest, Standing }
import ./field_work { day }

pub fn term(starts: Str = "2026-10-01", paid_until: Str = "2027-03-31") -> Term {
  Term { starts: day(starts), paid_until: day(paid_until) }
}

pub fn new_sponsor(
  staff: TestClient,
  name: Str,
  nest_id: Str,
  starts: Str = "2026-10-01",
  paid_until: Str = "2027-03-31",
) -> Text {
  staff.send(Server.sponsors.add(Contact { name }, nest_id, term(starts, paid_until)))
}

pub fn change_contact(staff: TestClient, id: Str, change: fn(edit Contact)) {
  was = staff.send(Server.sponsors.contact_of(id))
  var now = copy was
  change(edit now)
  _ = staff.send(Server.sponsors.edit_contact(id, Edit.of(was, now)))
}

pub fn tell(staff: TestClient, sponsor_id: Str, ids: List<Text>) {
  staff.send(Server.letters.mark_told(sponsor_id, ids, :email, ""))
}

pub fn to_hear(staff: TestClient, sponsor_id: Str) -> List<Text> {
  staff.send(Server.letters.story_for(sponsor_id)).untold.map(item => item.headline())
}

fn first_nest(staff: TestClient, sponsor_id: Str) -> SponsoredNest {
  copy staff.send(Server.sponsorships.of_sponsor(sponsor_id))[0]
}

// Their first sponsorship, as a fresh screen would show it.
pub fn seen_now(staff: TestClient, sponsor_id: Str) -> Seen<Standing> {
  Seen.of(first_nest(staff, sponsor_id).standing)
}

pub fn stage_of(staff: TestClient, sponsor_id: Str) -> RenewalStage {
  first_nest(staff, sponsor_id).stage
}

pub fn ask(staff: TestClient, sponsor_id: Str) {
  staff.send(Server.renewals.open_request(seen_now(staff, sponsor_id)))
}
