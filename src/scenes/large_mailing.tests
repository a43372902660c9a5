import email { Email }
import test_tabs { css }
import server/private_rows { Private }
import server/scenarios
import ../account { signed_in }
import ../book { Contact, office, Sponsor, Sponsorship }
import ../helpers/field_work { day, new_event }
import ../helpers/mailing_work { rows_of }
import ../helpers/office_work { term }
import ../log { Nest, NestDetails }
import ../main { play_with_saved }
import ../overview
import ../sponsors
import ../state { State }

with scenarios, test_tabs

// Of every five sponsors, three have an email, one has only an address, and one has neither.
fn fill(edit db: State) {
  db.nests.insert("a1", Nest { details: NestDetails { code: "A1", area: "Cove" } })
  for number in 0..1_500 {
    contact = Contact {
      name: "Sponsor {number}",
      email: if number % 5 < 3 { Email.read("s{number}@example.com") } else { none },
      address: if number % 5 == 3 { "{number} Quay St" } else { "" },
    }

    db.sponsors.insert("s{number}", Private(office, Sponsor { contact }))
    entered_at = day("2026-10-01").start_of_day()
    db.sponsorships.insert(("s{number}", "a1"), Sponsorship { term: term(), entered_at })
  }
}

test "a mailing to 1,500 sponsors works from start to end on a phone" {
  set_time_limit(5m)
  play_with_saved(fill, () => {
    admin = signed_in("admin")
    _ = new_event(admin, "a1", :nest_lost, "2027-02-01")
    tab = admin.open_tab("/to-tell")
    tab.resize(390, 800)
    tab.click("Mail everyone")
    expect not tab.overflows_horizontally(css("html"))
    tab.click("Prepare 1,500 letters")
    expect not tab.overflows_horizontally(css("html"))
    tab.click("Download waiting letters")
    expect rows_of(tab.downloads()[0].text()).size == 1 + 1_500

    tab.click("Tick all")
    tab.click("Mark 1,500 as sent")
    tab.click("Mark as sent")
    expect tab.has_text(css("dialog"), "There's no email for Sponsor 3, Sponsor 4, Sponsor 8,")
      and tab.has_text(css("dialog"), "and 580 more.")
    tab.click("Cancel")

    for (count, group) in [(900, "an email"), (300, "only an address")] {
      tab.click("Tick the {count} with {group}")
      tab.click("Mark {count} as sent")
      tab.click("Mark as sent")
    }

    tab.click("Tick all")
    tab.click("Drop 300")
    tab.click("Drop for good")
    expect tab.texts(css(".stats dd")) == ["0", "1,200", "300"]
    expect admin.send(Server.overview.count_with_losses()) == 300
  })
}
