import test_tabs { BrowserTab, css }
import server/scenarios
import ../account { signed_in }
import ../helpers/casts { cast, Cast }
import ../helpers/field_work { new_event, new_nest }
import ../main { play }

with scenarios, test_tabs

test "a sponsor's page unlocks the request once they're told, and holds it if that's undone" {
  play(() => {
    Cast { fay, sam, a1, ada } = cast()
    _ = new_event(fay, a1, :nest_lost, "2027-02-01")
    tab = sam.open_tab("/sponsors/{ada}")
    expect tab.is_disabled("Open request for Ada at A1") and tab.is_visible("Held")
    tab.click("Told: Nest lost at A1")
    tab.type("How you told them", "By phone")
    tab.type("Note (optional)", "She took it well.")
    tab.click("Mark 1 of 1 as told")
    expect tab.texts(css(".history li:first-child .words > *"))
      == ["Told by phone", "Nest lost at A1 Feb 1, 2027", "She took it well.", "sam · Mar 1, 2027"]

    tab.click("Open request for Ada at A1")
    expect tab.is_visible("Asked")
    tab.click("Undo")
    tab.click("Make it untold")
    expect tab.is_visible("Asked, now on hold") and tab.is_visible("Undone by sam")
    expect not tab.is_checked("Told: Nest lost at A1")
  })
}

fn amend(tab: BrowserTab, choice: Str) {
  tab.click("Change the sponsorship of B2")
  tab.click(choice)
}

test "each change to a sponsorship is in the history" {
  play(() => {
    Cast { fay, sam, ada, .. } = cast()
    _ = new_nest(fay, "B2")
    tab = sam.open_tab("/sponsors/{ada}")
    tab.click("Sponsor another nest")
    tab.type("Nest", "b")
    tab.click("B2 · Cove")
    tab.click("Add nest")
    amend(tab, "Correct the dates")
    tab.type("Starts", "2027-02-01")
    tab.click("Save")
    tab.click("Record renewal for Ada at B2")
    tab.click("Save renewal")
    amend(tab, "End it")
    tab.click("End sponsorship")
    expect tab.is_visible("Ended Mar 1, 2027")
    amend(tab, "Resume it")
    amend(tab, "Remove it as a mistake")
    tab.click("Remove")
    expect tab.texts(css(".sponsorship .code")) == ["A1"]
    expect tab.texts(css(".history strong")) == [
      "B2 removed as a mistake",
      "Sponsorship of B2 resumed",
      "Sponsorship of B2 ended",
      "Renewed B2 until Mar 1, 2029",
      "Dates corrected for B2, Feb 1, 2027 to Mar 1, 2028",
      "Sponsored B2, Mar 1, 2027 to Mar 1, 2028",
      "Sponsored A1, Oct 1, 2026 to Mar 31, 2027",
    ]
  })
}

test "only an admin is offered to erase a sponsor" {
  play(() => {
    Cast { sam, ada, .. } = cast()
    expect not sam.open_tab("/sponsors/{ada}").is_visible("Erase")
    tab = signed_in("admin").open_tab("/sponsors/{ada}")
    tab.click("Erase")
    tab.click("Erase for good")
    expect tab.address() == "/sponsors" and tab.is_visible("There are no sponsors yet.")
  })
}
