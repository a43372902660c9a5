import test_tabs { css }
import server/scenarios
import ../amendments
import ../helpers/casts { cast, Cast }
import ../helpers/field_work { new_event, new_nest }
import ../helpers/office_work { seen_now, term }
import ../main { play }
import ../sponsorships

with scenarios, test_tabs

test "a sponsor is added after a slip in a date, and the table shows where each one stands" {
  play(() => {
    Cast { fay, sam, a1, ada } = cast()
    sam.send(Server.sponsorships.add(ada, new_nest(fay, "B2"), term(paid_until: "2027-03-15")))
    _ = new_event(fay, a1, :nest_lost, "2027-02-01")
    tab = sam.open_tab("/sponsors")
    tab.click("Add a sponsor")
    tab.type("Name", "Abe")
    tab.type("Email", "gulls@example.com")
    tab.type("Nest", "b2")
    tab.click("B2 · Cove")
    tab.type("Starts", "2027-06-01")
    tab.click("Add sponsor")
    expect tab.is_visible("That date hasn't come yet.")
      and tab.attribute("Starts", "aria-invalid") == "true"
    tab.type("Starts", "2027-03-01")
    tab.click("Add sponsor")

    tab.visit("/sponsors")
    expect tab.texts(css(".row-link")) == ["Abe", "Ada"]
    expect tab.texts(css("tbody td:not(:first-child)")) == [
      "B2", "Up to date", "0", "Mar 1, 2028",
      "A1, B2", "A loss to hear about", "1", "Mar 15, 2027",
    ]
    tab.type("Search", "gulls")
    expect tab.texts(css(".row-link")) == ["Abe"] and tab.address() == "/sponsors"
  })
}

test "someone who has left stays in the table, with no nest and no date" {
  play(() => {
    Cast { sam, ada, .. } = cast()
    sam.send(Server.amendments.end(seen_now(sam, ada), ""))
    expect sam.open_tab("/sponsors").texts(css("tbody td:not(:first-child)"))
      == ["", "Up to date", "0", "Ended"]
  })
}
