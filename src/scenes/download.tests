// Downloads letters whose notes, names and addresses are made of whatever troubles a spreadsheet.
import csv
import server/scenarios
import ../helpers/casts { cast, Cast }
import ../helpers/field_work { new_event }
import ../helpers/mailing_work { column_of, mail_everyone }
import ../helpers/office_work { change_contact, new_sponsor }
import ../mailings
import ../main { play }
import ../outbox

with scenarios

table Piece       | typed: Str {
  word            | "egg"
  number          | "007"
  space           | " "
  comma           | ","
  semicolon       | ";"
  tab             | "\t"
  line            | "\n"
  carriage_return | "\r"
  quote           | "\""
  apostrophe      | "'"
  equals          | "=A1"
  plus            | "+A1"
  minus           | "-A1"
  at              | "@A1"
}

fn typed(pieces: [Piece]) -> Text { pieces.map(it => "{it.typed}").join("") }

test "a letter is downloaded as it's read, and nothing runs, whatever was typed" (
  note: [Piece; 8],
  name: [Piece; 3],
  addresses: [[Piece; 4]; 8],
) {
  set_time_limit(2m)
  check_download(typed(note), "{typed(name)}Z", addresses.map(it => typed(it)))
}

// A made-up address seldom ends in a way that could swallow the next letter's opening quote.
test "no ending of an address lets the next letter's note run" {
  set_time_limit(2m)
  addresses = Piece.all.flat_map(first => Piece.all.map(last => typed([:word, first, last])))
  check_download("Seen;=A1\t=A1,=A1\n=A1\n\"\n=A1", each("Ada", "Ada;\"", "Ada\n"), addresses)
}

// The sponsor with these details has a letter before or after theirs.
fn check_download(note: Str, name: Str, addresses: [Text]) {
  play(() => {
    Cast { fay, sam, a1, ada } = cast()
    _ = new_sponsor(sam, "Zoe", a1)
    _ = new_event(fay, a1, :eggs_laid, "2026-12-01", note: note)
    change_contact(sam, ada, it => { it.name = name })
    id = mail_everyone(sam)
    listed = sam.send(Server.outbox.one(id)).letters
    words = listed.map(it => sam.send(Server.mailings.words_of(id, it.sponsor_id)))
    for address in addresses {
      change_contact(sam, ada, it => { it.address = address })
      sheet = sam.send(Server.outbox.download(id))
      for separator in [',', ';', '\t'] {
        expect cell_starts(sheet, separator).all(c => c is not '=' | '+' | '-' | '@')
      }

      expect column_of(sheet, "letter") == words
      expect column_of(sheet, "name") == listed.map(it => marked(it.name))
      expect column_of(sheet, "address")
        == listed.map(it => marked(if it.sponsor_id == ada { address } else { "" }))
    }
  })
}

// A cell with the apostrophes that Stet's writer gives it.
fn marked(cell: Str) -> Text {
  var sheet = csv.Writer.for_people(',', [:words, :words])
  sheet.write_row([cell, "no"])
  copy csv.rows(sheet.take_text(), ',')[0][0]
}

type Reading = at_start | unquoted | quoted | after_quote

// The first character of each cell, to a spreadsheet that's set to this separator. That forgives
// anything, and only heeds a quote that starts a cell.
fn cell_starts(sheet: Str, separator: Char) -> List<Char> {
  var starts = List<Char>(), reading = Reading.at_start, is_empty = true
  for c in sheet.chars {
    if c == '"' and reading is :at_start {
      reading = :quoted
    } else if c == '"' and reading is :quoted {
      reading = :after_quote
    } else if reading is not :quoted and (c == separator or c is '\r' | '\n') {
      reading = :at_start
      is_empty = true
    } else {
      if is_empty { starts.push(c) }
      is_empty = false
      is_quoted = reading is :quoted or (c == '"' and reading is :after_quote)
      reading = if is_quoted { :quoted } else { :unquoted }
    }
  }

  starts
}

expect cell_starts("a,\"b\n=c\"", ',') == ['a', 'b']
expect cell_starts("a,\"b\n=c\"", ';') == ['a', '=']
expect cell_starts("\"b\"\"\n=c\",a;\"=d\"", ';') == ['b', '=']
