import test_tabs { css }
import server/scenarios
import ../account { signed_in }
import ../amendments
import ../fieldwork
import ../helpers/casts { cast, Cast }
import ../helpers/field_work { new_nest }
import ../helpers/mailing_work { mail_everyone }
import ../helpers/office_work { new_sponsor, seen_now, tell }
import ../helpers/sample_book { Book, new_book }
import ../main { play }
import ../overview

with scenarios, test_tabs

test "a nest's page lists its sponsors, with what each has yet to hear from that nest" {
  play(() => {
    book = new_book()
    Book { fay, sam, a1, b2, bo, di, .. } = book
    sam.send(Server.amendments.end(seen_now(sam, di, b2), ""))
    staff = if each(true, false) { copy sam } else { signed_in("admin") }
    tab = staff.open_tab("/nests/{b2}")
    expect tab.texts(css(".nest-sponsors .row > *, .nest-sponsors .words > :not(.row)")) == [
      "Ada", "2 eggs laid Nov 8, 2026",
      "Cy", "2 eggs laid Nov 8, 2026",
      "Di", "Ended", "Nothing to hear from this nest",
    ]

    tell(sam, bo, [book.a1_eggs, book.chick_lost])
    sam.send(Server.amendments.remove(seen_now(sam, bo, a1)))
    fay.send(Server.fieldwork.withdraw(book.a1_eggs, "They were stones"))
    tab.visit("/nests/{a1}")
    expect tab.texts(css(".nest-sponsors .row > *, .nest-sponsors .words > :not(.row)")) == [
      "Ada",
      "1 chick lost Dec 20, 2026",
      "Bo",
      "No longer a sponsor",
      "Correction to “2 eggs laid” Nov 5, 2026",
    ]

    tab.visit("/nests/{new_nest(fay, "C3")}")
    expect tab.is_visible("Nobody sponsors this nest.")
      and not tab.is_visible("Mail those with news")
  })
}

test "field staff see just what they would if the nest had no sponsors" {
  play(() => {
    Book { fay, sam, a1, ada, bo, cy, di, .. } = new_book()
    _ = mail_everyone(sam)
    sponsored = fay.open_tab("/nests/{a1}").screen()
    expect sponsored.contains("1 chick lost") and not sponsored.contains("ponsor")
    for nest_id in [a1, "nowhere"] {
      expect fay.send(Server.overview.at_nest(nest_id)) fails e and e.kind is :forbidden
    }

    for id in [ada, bo, cy, di] { signed_in("admin").send(Server.amendments.erase_sponsor(id)) }
    expect fay.open_tab("/nests/{a1}").screen() == sponsored
  })
}

test "a nest with many sponsors shows the rest when asked" {
  play(() => {
    Cast { sam, a1, .. } = cast()
    for number in 1..=50 { _ = new_sponsor(sam, "Sponsor {number}", a1) }
    tab = sam.open_tab("/nests/{a1}")
    expect tab.count(css(".nest-sponsors li")) == 50
    tab.click("Show all 51")
    expect tab.count(css(".nest-sponsors li")) == 51
  })
}
