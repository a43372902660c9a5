import test_tabs { css }
import server/scenarios { becomes_true }
import ../fieldwork
import ../helpers/casts { cast, Cast }
import ../helpers/field_work { new_event, new_nest }
import ../helpers/office_work { new_sponsor, tell }
import ../main { play }

with scenarios, test_tabs

test "losses top the list, oldest first, however long other news has waited" {
  play(() => {
    Cast { fay, sam, a1, .. } = cast()
    (b2, c3, d4) = (new_nest(fay, "B2"), new_nest(fay, "C3"), new_nest(fay, "D4"))
    _ = (new_sponsor(sam, "Bo", b2), new_sponsor(sam, "Cy", c3), new_sponsor(sam, "Di", d4))
    _ = new_event(fay, a1, :pair_back, "2026-10-02")
    _ = new_event(fay, b2, :eggs_laid, "2026-12-01")
    _ = new_event(fay, b2, :nest_lost, "2027-02-28")
    _ = new_event(fay, c3, :chicks_lost, "2027-02-19")
    (ed, wrong) = (new_sponsor(sam, "Ed", d4), new_event(fay, d4, :adult_lost, "2027-03-01"))
    tell(sam, ed, [wrong])
    fay.send(Server.fieldwork.withdraw(wrong, "She came back"))

    tab = sam.open_tab("/")
    expect tab.texts(css(".stats dd")) == ["2", "1", "1", "1"]
    expect tab.texts(css("nav .tally")) == ["2"]
    expect tab.texts(css(".who > *"))
      == ["Cy", "1 untold", "Bo", "2 untold", "Ed", "1 untold", "Ada", "1 untold"]
    expect tab.texts(css(".what > *")) == [
      "1 chick lost at C3", "Feb 19, 2027 · 10 days ago",
      "Nest lost at B2", "Feb 28, 2027 · 1 day ago",
      "Correction to “Adult lost” at D4", "Mar 1, 2027 · today",
      "Pair back for the season at A1", "Oct 2, 2026 · 150 days ago",
    ]
  })
}

test "a loss joins a list that's already open, which field staff can't get to" {
  play(() => {
    Cast { fay, sam, a1, .. } = cast()
    tab = sam.open_tab("/to-tell")
    expect tab.is_visible("Everyone has heard all the news from their nest.")
    _ = new_event(fay, a1, :nest_lost, "2027-02-28")
    expect becomes_true(15s, () => tab.texts(css(".group-loss strong")) == ["Ada"])

    field_tab = fay.open_tab("/")
    expect field_tab.texts(css("nav a")) == ["Nests"]
    field_tab.visit("/to-tell")
    expect field_tab.is_visible("Only supporter staff can see sponsors.")
  })
}

test "a long list shows the rest when asked" {
  play(() => {
    Cast { fay, sam, a1, .. } = cast()
    for number in 1..=50 { _ = new_sponsor(sam, "Sponsor {number}", a1) }
    _ = new_event(fay, a1, :eggs_laid, "2027-02-28")
    tab = sam.open_tab("/to-tell")
    expect tab.count(css(".who")) == 50
    tab.click("Show all 51")
    expect tab.count(css(".who")) == 51
  })
}
