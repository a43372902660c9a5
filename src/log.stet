// The saved rows of the nest log, which the whole team can read.
import unicode
import server/store
import ../share/events { Note, Report }

// A form shows the message that follows each `where`.
pub type Name = Text
  where not it.is_blank() and it.char_count() <= 100, "Enter a name of up to 100 characters."

pub type NestCode = Text
  where not it.is_blank() and it.char_count() <= 12, "Enter a code of up to 12 characters."

pub type Reason = Text
  where not it.is_blank() and it.char_count() <= 300, "Say what was wrong, in up to 300 characters."

// `pair` is what the team calls the penguins who nest there.
pub data NestDetails { code: NestCode, area: Name, pair: Name? = none }

pub data Nest { details: NestDetails }

pub data NestIndexes { code: store.Index<Text> }

pub NestIndexes is store.Indexes<Text, Nest> {
  fn add_keys(edit self, _id: Text, nest: Nest) {
    @code.add_unique(unicode.name_key(nest.details.code))
  }
}

// Who did something, and when.
pub data Stamp { user_id: Text, at: Moment }

// It has an id of its own, since it's news to any sponsor who was told of the event.
// `replacement_id` is the entry that corrected the event. An earlier release didn't save that.
pub data Withdrawal { id: Text, reason: Reason, stamp: Stamp, replacement_id: Text? = none }

// A typo that was put right. `was` is the note that it replaced.
pub data Fix { was: Note, stamp: Stamp }

// If a loss corrects another loss, `first_id` is the id that it was first entered under. `report`
// has the note as it reads now, and `fixes` has the oldest first.
pub data Event {
  nest_id: Text,
  report: Report,
  entered: Stamp,
  withdrawal: Withdrawal? = none,
  first_id: Text? = none,
  fixes: List<Fix> = [],
}

// A loss keeps this id however often it's corrected. Other events have none.
pub fn Event.loss_id(self, own_id: Text) -> Text? {
  if @report.kind.is_loss { @first_id else own_id } else { none }
}

pub data EventIndexes {
  nest: store.Index<Text>,
  withdrawal: store.Index<Text>,
  loss: store.Index<Text>,
}

pub EventIndexes is store.Indexes<Text, Event> {
  fn add_keys(edit self, id: Text, event: Event) {
    @nest.add(event.nest_id)
    if event.withdrawal is some(withdrawn) { @withdrawal.add(withdrawn.id) }
    if event.loss_id(id) is some(loss_id) { @loss.add(loss_id) }
  }
}
