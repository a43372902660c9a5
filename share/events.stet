// What can happen at a nest, and how each thing is worded.
import time

// A kind that `is_counted` says how many eggs or chicks it's about.
pub table Kind   | label: Str                 | is_loss: Bool | is_counted: Bool {
  pair_back      | "Pair back for the season" | false         | false
  eggs_laid      | "Eggs laid"                | false         | true
  chicks_hatched | "Chicks hatched"           | false         | true
  chicks_fledged | "Chicks fledged"           | false         | true
  field_note     | "Field note"               | false         | false
  eggs_lost      | "Eggs lost"                | true          | true
  chicks_lost    | "Chicks lost"              | true          | true
  adult_lost     | "Adult lost"               | true          | false
  nest_lost      | "Nest lost"                | true          | false
}

// Everything that holds a renewal goes by this column, so nothing else would notice a slip in it.
claim every kind: Kind {
  kind.is_loss == (kind is :eggs_lost | :chicks_lost | :adult_lost | :nest_lost)
}

pub type Count = Int where 1 <= it <= 4, "Enter a number from 1 to 4."
pub type Note = Text where it.char_count() <= 1_000, "Keep this to 1,000 characters."

// What someone found at a nest. Its `count` means nothing unless its kind is counted.
pub data Report { kind: Kind, date: time.Date, count: Count = 1, note: Note = "" }

// Within a day, reports follow the order of the kinds, so chicks hatch before they can be lost.
pub fn Report.order(self) -> (time.Date, Int) { (@date, Int(@kind)) }

pub fn Report.headline(self) -> Text {
  (eggs, chicks) = (@count.with_noun("egg", "eggs"), @count.with_noun("chick", "chicks"))
  match @kind {
    :eggs_laid => "{eggs} laid"
    :eggs_lost => "{eggs} lost"
    :chicks_hatched => "{chicks} hatched"
    :chicks_fledged => "{chicks} fledged"
    :chicks_lost => "{chicks} lost"
    :pair_back | :field_note | :adult_lost | :nest_lost => @kind.label
  }
}
