import test_tabs { css }
import server/scenarios { becomes_true, wait }
import ../account { signed_in }
import ../amendments
import ../fieldwork { new_event }
import ../mailings { mail_everyone }
import ../main { play }
import ../outbox { rows_of }
import ../sending
import ./sample_book { Book, new_book }

with scenarios, test_tabs

test "mailings are listed newest first, with who prepared each, when, and what's left" {
  play(() => {
    Book { fay, sam, ada, bo, cy, .. } = new_book()
    tab = sam.open_tab("/mailings")
    expect tab.is_visible("There are no mailings yet.")

    first = mail_everyone(sam)
    sam.send(Server.sending.drop(first, [ada, bo]))
    sam.send(Server.sending.mark_sent(first, [cy], :phone, ""))
    wait(24h)
    _ = mail_everyone(signed_in("admin"), "Try again")
    tab.reload()
    expect tab.texts(css("tbody td")) == [
      "Try again", "Admin · Mar 2, 2027", "2", "0", "0",
      "Summer news", "sam · Mar 1, 2027", "0", "1", "2",
    ]

    for address in ["/mailings", "/mailings/{first}"] {
      expect fay.open_tab(address).is_visible("Only supporter staff can see sponsors.")
    }
  })
}

test "a mailing's page flags its letters, and lets staff read and download them" {
  play(() => {
    Book { fay, sam, a1, b2, bo, .. } = new_book()
    tab = sam.open_tab("/mailings/{mail_everyone(sam)}")
    expect tab.texts(css(".stats dd")) == ["3", "0", "0"] and tab.count(css("main .alert")) == 0
    expect tab.texts(css("tbody a, tbody small"))
      == ["Ada", "Email", "Bo", "Address", "Cy", "No email or address"]
    expect tab.texts(css(".holds")) == ["3 items, with a loss", "2 items, with a loss", "1 item"]

    _ = new_event(fay, a1, :adult_lost, "2026-12-01")
    _ = new_event(fay, b2, :chicks_hatched, "2026-12-18")
    flagged: List<Text> = [
      "Waiting", "Missing a loss", "Waiting", "Missing a loss", "Waiting", "Out of date",
    ]
    expect becomes_true(5s, () => tab.texts(css("tbody .badge")) == flagged)
    expect tab.has_text(css(".alert.danger"), "Missing a loss: Ada, Bo.")
      and tab.has_text(css(".alert.warning"), "has changed: Cy.")

    wait(1s)
    tab.click("Download waiting letters")
    expect tab.downloads().map(it => it.name) == ["mailing-2027-03-01.csv"]
    expect rows_of(tab.downloads()[0].text()).map(row => row[0]) == ["name", "Ada", "Bo", "Cy"]

    tab.click("Read the letter to Bo")
    expect tab.has_text(css(".draft"), "Dear Bo,")
      and tab.has_text(css(".draft"), "one chick was lost")
    signed_in("admin").send(Server.amendments.erase_sponsor(bo))
    expect becomes_true(5s, () => not tab.screen().contains("Bo"))
    expect tab.texts(css("tbody a")) == ["Ada", "Cy"]
  })
}
