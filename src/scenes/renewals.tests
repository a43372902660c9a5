import test_tabs { BrowserTab, css }
import server/scenarios { becomes_true }
import ../helpers/casts { cast, Cast }
import ../helpers/field_work { new_event, new_nest }
import ../helpers/office_work { ask, new_sponsor, stage_of }
import ../main { play }

with scenarios, test_tabs

fn lanes(tab: BrowserTab) -> List<Text> {
  ["held", "ready", "asked"].map(lane => tab.texts(css("#{lane} h3 a")).join(" "))
}

test "a renewal crosses the board once the loss is told" {
  play(() => {
    Cast { fay, sam, a1, .. } = cast()
    _ = new_sponsor(sam, "Bo", new_nest(fay, "B2"), paid_until: "2027-02-28")
    ask(sam, new_sponsor(sam, "Cy", a1, paid_until: "2027-06-01"))
    _ = new_event(fay, a1, :nest_lost, "2027-02-01")
    tab = sam.open_tab("/renewals")
    expect lanes(tab) == ["Ada Cy", "Bo", ""]
    expect tab.texts(css("h2 span")) == ["2", "1", "0"]
    expect tab.texts(css(".timing")) == [
      "Paid until Mar 31, 2027 · 30 days left",
      "Paid until Jun 1, 2027 · 92 days left",
      "Request opened Mar 1, 2027",
      "Don't follow it up until they've heard.",
      "Ran out Feb 28, 2027",
    ]

    tab.click("Ada")
    tab.click("Told: Nest lost at A1")
    tab.click("Mark 1 of 1 as told")
    tab.click("Renewals")
    expect lanes(tab) == ["Cy", "Bo Ada", ""]
    tab.click("Open request for Ada at A1")
    tab.click("Open request for Bo at B2")
    tab.click("Cancel request for Bo at B2")
    expect lanes(tab) == ["Cy", "Bo", "Ada"]
    tab.click("Record renewal for Ada at A1")
    expect tab.value("Now paid until") == "2028-03-31"
    tab.click("Save renewal")
    expect lanes(tab) == ["Cy", "Bo", ""]
  })
}

test "someone whose request is overtaken by a loss is told why it wasn't opened" {
  play(() => {
    Cast { fay, sam, a1, ada } = cast()
    tab = sam.open_tab("/renewals")
    tab.set_network(:late_request(2s))
    tab.click("Open request for Ada at A1")
    _ = new_event(fay, a1, :nest_lost, "2027-02-01")
    expect becomes_true(15s, () => tab.has_text(css("body"), "Ada hasn't been told of a loss."))
    expect stage_of(sam, ada) is :held
  })
}
