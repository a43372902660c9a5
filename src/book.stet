// The saved rows of the sponsorship book, which field staff never see.
import email { Email }
import time
import server/private_rows { Private }
import server/store
import ../share/events { Note }
import ../share/news { Channel, Delivery, News }
import ./log { Name, Stamp }

pub data Contact { name: Name, email: Email? = none, address: Note = "", notes: Note = "" }

pub fn Contact.can_be_reached(self, channel: Channel) -> Bool {
  match channel {
    :email => @email is not none
    :post => not @address.is_blank()
    :phone | :in_person => true
  }
}

pub data Sponsor { contact: Contact }

pub data Term { starts: time.Date, paid_until: time.Date }

// `asked` means that a renewal request is open, so a sponsorship can't have two.
pub type Status = running | asked(since: Moment) | ended(at: Moment)

// `revision` goes up with each change, so that a screen that's out of date can be noticed.
pub data Sponsorship {
  term: Term,
  entered_at: Moment,
  status: Status = :running,
  revision: Int = 1,
}

// Something that was done to a sponsorship.
pub type Step =
  | started(term: Term)
  | asked
  | request_canceled
  | renewed(until: time.Date)
  | ended
  | resumed
  | corrected(term: Term)
  | removed

// `covered` is the news as it was shown when it was ticked or its mailing was prepared, and
// `undone_by` is a name.
pub data Letter {
  channel: Channel,
  covered: List<News>,
  undone_by: Text? = none,
  mailing_id: Text? = none,
}

// A waiver's reason is its record's note.
pub type Act = letter(Letter) | sponsorship(nest_id: Text, step: Step) | waiver(loss: News)

// One line of a sponsor's history.
pub data Record { act: Act, note: Note, stamp: Stamp }

pub data Mailing { name: Name, prepared: Stamp }

// One sponsor's letter in a mailing. Only its `delivery` ever changes.
pub data Mailed { words: Text, news: List<News>, delivery: Delivery = :waiting }

// `tally` goes by a mailing's id and a delivery's name, and `waiting` by a sponsor's id.
pub data MailedIndexes {
  mailing: store.Index<Text>,
  tally: store.Index<(Text, Text)>,
  waiting: store.Index<Text>,
}

pub MailedIndexes is store.Indexes<(Text, Text), Private<Mailed>> {
  fn add_keys(edit self, key: (Text, Text), letter: Private<Mailed>) {
    (sponsor_id, mailing_id) = key
    delivery = letter.read_for_index(@tally).delivery
    @mailing.add(mailing_id)
    @tally.add((mailing_id, delivery.name))
    if delivery is :waiting { @waiting.add_unique(sponsor_id) }
  }
}

// The owner of every private row.
pub const office = "office"

pub spec fn record_in(line: Private<Record>?) -> Record? {
  stored = try line
  stored.read(private_rows.read_as(office))
}

pub spec fn mailed_in(row: Private<Mailed>?) -> Mailed? {
  stored = try row
  stored.read(private_rows.read_as(office))
}

pub spec fn history_letter_in(line: Private<Record>?) -> Letter? {
  record = try record_in(line)
  if record.act is :letter(letter) { letter } else { none }
}

// Whether a line of history is a letter that covered this news, and hasn't been undone.
pub spec fn tells(line: Private<Record>?, id: Text) -> Bool {
  history_letter_in(line) is some(letter)
    and letter.undone_by is none
    and letter.covered.any(item => item.id == id)
}
