// Names people in a sentence.

// A mailing may have 1,500 sponsors, and a message has to fit on a phone.
const most_named = 20

pub fn listed(names: [Text]) -> Text {
  named = names[..min(names.size, most_named)].join(", ")
  if names.size > most_named {
    "{named} and {(names.size - most_named).with_commas()} more"
  } else {
    named
  }
}

expect listed(["Ada", "Bo"]) == "Ada, Bo"
expect listed(List.filled_by(20, i => "{i + 1}")).ends_with("19, 20")
expect listed(List.filled_by(1_500, i => "{i + 1}")).ends_with("19, 20 and 1,480 more")
