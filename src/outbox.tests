import server/scenarios { anonymous, kill, start }
import ./account { signed_in }
import ./amendments
import ./fieldwork
import ./helpers/casts { cast, Cast }
import ./helpers/field_work { change_code, found, new_event }
import ./helpers/mailing_work { column_of, flags, mail_everyone, rows_of }
import ./helpers/office_work { change_contact, new_sponsor, tell }
import ./helpers/sample_book { Book, new_book }
import ./mailings
import ./main { play }

with scenarios

test "letters read as before after a new loss and a restart, and are flagged as missing it" {
  play(() => {
    Book { fay, sam, a1, ada, bo, cy, .. } = new_book()
    id = mail_everyone(sam)
    prepared = [ada, bo, cy].map(it => sam.send(Server.mailings.words_of(id, it)))
    expect flags(sam, id) == [("Ada", :fresh), ("Bo", :fresh), ("Cy", :fresh)]

    _ = new_event(fay, a1, :adult_lost, "2026-12-01")
    kill()
    start([])
    expect [ada, bo, cy].map(it => sam.send(Server.mailings.words_of(id, it))) == prepared
    expect flags(sam, id) == [("Ada", :missing_loss), ("Bo", :missing_loss), ("Cy", :fresh)]
    expect column_of(sam.send(Server.outbox.download(id)), "out_of_date") == ["yes", "yes", "no"]
  })
}

test "a letter is out of date once its story gains or loses anything, but not for a new name" {
  play(() => {
    book = new_book()
    Book { fay, sam, b2, bo, cy, .. } = book
    id = mail_everyone(sam)
    change_code(fay, b2, "B3")
    change_contact(sam, cy, it => { it.name = "Cyd" })
    expect flags(sam, id) == [("Ada", :fresh), ("Bo", :fresh), ("Cyd", :fresh)]

    tell(sam, bo, [book.a1_eggs])
    expect flags(sam, id) == [("Ada", :fresh), ("Bo", :out_of_date), ("Cyd", :fresh)]
    _ = if each(true, false) {
      new_event(fay, b2, :chicks_hatched, "2026-12-18")
    } else {
      fay.send(Server.fieldwork.correct(book.b2_eggs, found(:eggs_laid, "2026-11-08"), "Just one"))
    }

    expect flags(sam, id) == [("Ada", :out_of_date), ("Bo", :out_of_date), ("Cyd", :out_of_date)]
  })
}

test "the download has current details, losses first, no formula and nobody who was erased" {
  play(() => {
    Book { fay, sam, ada, bo, cy, .. } = new_book()
    id = mail_everyone(sam)
    words = [ada, bo, cy].map(it => sam.send(Server.mailings.words_of(id, it)))
    address = "4 \"Quay\" St,\nŌamaru"
    change_contact(sam, bo, it => { it.address = address })
    change_contact(sam, cy, it => { it.name = "=1+1" })
    expect rows_of(sam.send(Server.outbox.download(id))) == [
      ["letter", "name", "email", "address", "out_of_date"],
      [words[0], "Ada", "ada@example.com", "", "no"],
      [words[1], "Bo", "", address, "no"],
      [words[2], "'=1+1", "", "", "no"],
    ]

    signed_in("admin").send(Server.amendments.erase_sponsor(bo))
    expect column_of(sam.send(Server.outbox.download(id)), "name") == ["Ada", "'=1+1"]
    expect flags(sam, id) == [("Ada", :fresh), ("=1+1", :fresh)]
    expect fay.send(Server.outbox.download(id)) fails e and e.kind is :forbidden
    expect anonymous().send(Server.outbox.download(id)) fails e and e.kind is :signed_out
  })
}

test "no cell starts as a formula does, whatever an address starts with" {
  play(() => {
    Book { sam, bo, .. } = new_book()
    id = mail_everyone(sam)
    for address in ["=A1", "+A1", "-A1", "@A1", "\t=A1", "\r=A1", "+64 3 555 0100", "007"] {
      change_contact(sam, bo, it => { it.address = address })
      sheet = sam.send(Server.outbox.download(id))
      bos_row = column_of(sheet, "name").find("Bo") else panic("Bo has a letter")
      cell = copy column_of(sheet, "address")[bos_row]
      expect cell.starts_with("'") and cell.replace("'", "") == address
    }
  })
}

test "the download has each letter as it's read, though a note's lines look like formulas" {
  play(() => {
    Cast { fay, sam, a1, ada } = cast()
    note = "Seen today:\n- both adults\n- two eggs\n@fay;+200 g\n=1+1"
    _ = new_event(fay, a1, :field_note, "2026-12-01", note: note)
    sum = new_sponsor(sam, "=1+1", a1)
    id = mail_everyone(sam)
    words = [sum, ada].map(it => sam.send(Server.mailings.words_of(id, it)))
    expect words.all(it => it.starts_with("Dear") and it.contains(note))

    sheet = sam.send(Server.outbox.download(id))
    expect column_of(sheet, "name") == ["'=1+1", "Ada"]
    expect column_of(sheet, "letter") == words
  })
}
