import test_tabs { css }
import server/scenarios { wait }
import ../account { signed_in }
import ../helpers/mailing_work { mail_everyone, tallies }
import ../helpers/sample_book { Book, new_book }
import ../mailings
import ../main { play }

with scenarios, test_tabs

test "To tell offers everyone or those with a loss, and staff leave people out and name it" {
  play(() => {
    Book { sam, .. } = new_book()
    tab = sam.open_tab("/to-tell")
    tab.click("Mail those with a loss")
    expect tab.texts(css("tbody strong")) == ["Bo", "Ada"]
    tab.back()
    tab.click("Mail everyone")
    expect tab.texts(css("tbody strong")) == ["Bo", "Ada", "Cy"]

    tab.click("Write to Bo")
    tab.type("Name of the mailing", "Summer news")
    tab.set_network(each(:ok, :lost_reply(1)))
    tab.click("Prepare 2 letters")
    wait(45s)
    expect tab.texts(css("h1")) == ["Summer news"] and tab.texts(css("tbody a")) == ["Ada", "Cy"]
    expect sam.send(Server.mailings.list()).size == 1

    tab.visit("/to-tell/mail-everyone")
    expect tab.texts(css("tbody strong")) == ["Bo"]
    expect tab.is_visible("Left out, since they already have a letter waiting: Ada, Cy.")
  })
}

test "a letter from a nest's mailing is the draft on their own page, and they're still held" {
  play(() => {
    Book { sam, b2, ada, .. } = new_book()
    tab = sam.open_tab("/nests/{b2}")
    expect tab.texts(css(".nest-sponsors a")) == ["Ada", "Cy", "Di"]
    tab.click("Mail those with news")
    expect tab.texts(css("tbody strong")) == ["Ada", "Cy"]
    tab.click("Prepare 2 letters")
    tab.click("Read the letter to Ada")
    letter = tab.texts(css(".draft"))

    tab.visit("/sponsors/{ada}")
    tab.click("A draft to start from")
    expect tab.texts(css(".draft")) == letter and letter.size == 1
    expect tab.has_text(css(".alert.primary"), "A letter is waiting in News from B2, Mar 1, 2027.")
    expect tab.is_disabled("Open request for Ada at B2")

    tab.visit("/to-tell")
    expect tab.texts(css(".group-loss .who > *"))
      == ["Bo", "2 untold", "Ada", "3 untold", "Letter waiting"]
  })
}

test "a mailing is refused if everyone has a letter waiting" {
  play(() => {
    Book { sam, .. } = new_book()
    _ = mail_everyone(sam)
    tab = sam.open_tab("/to-tell/mail-everyone")
    expect tab.is_visible("Left out, since they already have a letter waiting: Bo, Ada, Cy.")
    tab.click("Prepare 0 letters")
    expect tab.is_visible("There's nobody to write to, so no mailing was made.")
    expect sam.send(Server.mailings.list()).size == 1
  })
}

test "the page says so if a colleague's mailing got to someone first" {
  play(() => {
    Book { sam, bo, .. } = new_book()
    (tab, admin) = (sam.open_tab("/to-tell/mail-everyone"), signed_in("admin"))
    tab.set_network(:late_request(2s))
    tab.click("Prepare 3 letters")
    _ = admin.send(Server.mailings.prepare([bo], "Just Bo"))
    wait(3s)
    expect tab.is_visible("Left out 1 who now had a letter waiting, or nothing to hear.")
    expect tallies(sam) == (2, 0, 0)
  })
}
