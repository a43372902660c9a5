import test_tabs { BrowserTab, css }
import server/scenarios { becomes_true, wait }
import ../account { signed_in }
import ../amendments
import ../helpers/field_work { new_event }
import ../helpers/mailing_work { column_of, mail_everyone, tallies }
import ../helpers/office_work { change_contact, to_hear_with_nests }
import ../helpers/sample_book { Book, new_book }
import ../main { play }
import ../sending

with scenarios, test_tabs

test "mailings are listed newest first, with who prepared each, when, and what's left" {
  play(() => {
    Book { fay, sam, ada, bo, cy, .. } = new_book()
    tab = sam.open_tab("/mailings")
    expect tab.is_visible("There are no mailings yet.")

    first = mail_everyone(sam)
    sam.send(Server.sending.drop(first, [ada, bo]))
    sam.send(Server.sending.mark_sent(first, [cy], :phone, ""))
    wait(24h)
    _ = mail_everyone(signed_in("admin"), "Try again")
    tab.reload()
    expect tab.texts(css("tbody td")) == [
      "Try again", "Admin · Mar 2, 2027", "2", "0", "0",
      "Summer news", "sam · Mar 1, 2027", "0", "1", "2",
    ]

    for address in ["/mailings", "/mailings/{first}"] {
      expect fay.open_tab(address).is_visible("Only supporter staff can see sponsors.")
    }
  })
}

test "a mailing's page flags its letters, and lets staff read and download them" {
  play(() => {
    Book { fay, sam, a1, b2, bo, .. } = new_book()
    tab = sam.open_tab("/mailings/{mail_everyone(sam)}")
    expect tab.texts(css(".stats dd")) == ["3", "0", "0"] and tab.count(css("main .alert")) == 0
    expect tab.texts(css("tbody a, tbody small"))
      == ["Ada", "Email", "Bo", "Address", "Cy", "No email or address"]
    expect tab.texts(css(".holds")) == ["3 items, with a loss", "2 items, with a loss", "1 item"]

    _ = new_event(fay, a1, :adult_lost, "2026-12-01")
    _ = new_event(fay, b2, :chicks_hatched, "2026-12-18")
    flagged: List<Text> = [
      "Waiting", "Missing a loss", "Waiting", "Missing a loss", "Waiting", "Out of date",
    ]
    expect becomes_true(5s, () => tab.texts(css("tbody .badge")) == flagged)
    expect tab.has_text(css(".alert.danger"), "Missing a loss: Ada, Bo.")
      and tab.has_text(css(".alert.warning"), "has changed: Cy.")

    wait(1s)
    tab.click("Download waiting letters")
    expect tab.downloads().map(it => it.name) == ["mailing-2027-03-01.csv"]
    expect column_of(tab.downloads()[0].text(), "name") == ["Ada", "Bo", "Cy"]

    tab.click("Read the letter to Bo")
    expect tab.has_text(css(".draft"), "Dear Bo,")
      and tab.has_text(css(".draft"), "one chick was lost")
    signed_in("admin").send(Server.amendments.erase_sponsor(bo))
    expect becomes_true(5s, () => not tab.screen().contains("Bo"))
    expect tab.texts(css("tbody a")) == ["Ada", "Cy"]
  })
}

test "one button ticks those with an email, and another those with only an address" {
  play(() => {
    book = new_book()
    Book { sam, ada, bo, .. } = book
    change_contact(sam, ada, it => { it.address = "2 Wharf St" })
    tab = sam.open_tab("/mailings/{mail_everyone(sam)}")
    expect tab.is_disabled("Mark 0 as sent") and tab.is_disabled("Drop 0")
    tab.click("Tick the 1 with an email")
    expect ticks_on(tab) == [true, false, false]
    tab.click("Tick the 1 with only an address")
    expect ticks_on(tab) == [false, true, false]

    tab.click("Mark 1 as sent")
    tab.type("Note (optional)", "Second class")
    tab.set_network(each(:ok, :lost_reply(1)))
    tab.click("Mark as sent")
    wait(45s)
    expect tab.texts(css(".stats dd")) == ["2", "1", "0"] and not tab.is_visible("Tick Bo")

    tab.click("Tick all")
    tab.click("Tick Ada")
    tab.click("Drop 1")
    tab.click("Drop for good")
    expect tab.texts(css("tbody .badge")) == ["Waiting", "Sent", "Dropped"]
    expect to_hear_with_nests(sam, book.cy) == ["B2 2 eggs laid"]

    tab.visit("/sponsors/{bo}")
    expect tab.texts(css(".history li:first-child .words > *")) == [
      "Told by post",
      "In the mailing Summer news",
      "2 eggs laid at A1 Nov 5, 2026",
      "1 chick lost at A1 Dec 20, 2026",
      "Second class",
      "sam · Mar 1, 2027",
    ]
  })
}

fn ticks_on(tab: BrowserTab) -> List<Bool> {
  ["Ada", "Bo", "Cy"].map(name => tab.is_checked("Tick {name}"))
}

test "a refusal says whose letter it was, and keeps the ticks" {
  play(() => {
    Book { sam, bo, .. } = new_book()
    id = mail_everyone(sam)
    tab = sam.open_tab("/mailings/{id}")
    tab.click("Tick Ada")
    tab.click("Tick Bo")
    tab.click("Mark 2 as sent")
    tab.click("Mark as sent")
    expect tab.is_visible("Nothing was saved. There's no email for Bo.")

    signed_in("admin").send(Server.sending.mark_sent(id, [bo], :post, ""))
    wait(5s)
    tab.type("How you told them", "phone")
    tab.click("Mark as sent")
    expect tab.is_visible("Nothing was saved. There's no longer a letter waiting for Bo.")
    expect tallies(sam) == (2, 1, 0)

    tab.click("Cancel")
    tab.click("Tick Bo")
    tab.click("Mark 1 as sent")
    tab.click("Mark as sent")
    expect tallies(sam) == (1, 2, 0)
  })
}
