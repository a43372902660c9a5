// The example in README.md, step by step. Change the two together.
import test_tabs { css, open_tab }
import server/scenarios
import ../account { sign_in_by_form }
import ../main { play }

with scenarios, test_tabs

test "a newcomer goes from an empty book, through a loss and a hold, to asking for a renewal" {
  play(() => {
    tab = open_tab("/")
    sign_in_by_form(tab, "admin", "a-password")

    tab.click("Nests")
    tab.click("Add a nest")
    tab.type("Code", "A1")
    tab.type("Area", "Cove")
    tab.click("Add nest")

    tab.click(css("nav a", text: "Sponsors"))
    tab.click("Add a sponsor")
    tab.type("Name", "Ada")
    tab.type("Nest", "A1")
    tab.click("A1 · Cove")
    tab.type("Starts", "2026-02-01")
    tab.type("Paid until", "2027-02-01")
    tab.click("Add sponsor")

    tab.click("Nests")
    tab.click(css(".nests a"))
    tab.click("Nest lost")
    tab.type("Date", "2026-12-20")
    tab.click("Add to the log")

    tab.click("Renewals")
    expect tab.has_text(css("#held"), "Held by a loss") and tab.texts(css("#held h3 a")) == ["Ada"]

    tab.click(css("nav a[href='/to-tell']"))
    expect tab.texts(css(".group-loss :is(h2, strong)")) == ["A loss to hear about", "Ada"]
    tab.click(css(".group-loss a"))
    expect tab.is_disabled("Open request for Ada at A1")

    tab.click("A draft to start from")
    expect tab.has_text(css(".draft"), "On December 20, 2026, nest A1 was lost.")

    tab.click("Told: Nest lost at A1")
    tab.click("Mark 1 of 1 as told")
    expect tab.is_visible("Ada has heard everything so far.")

    tab.click("Open request for Ada at A1")
    tab.click("Renewals")
    expect tab.has_text(css("#asked"), "Waiting for a reply")
      and tab.texts(css("#asked h3 a")) == ["Ada"]
  })
}
