// Turns news into a first draft, which staff put in their own words outside the app, or send in a
// mailing.
import time
import unicode
import zone
import ./events { Report }
import ./news { Ending, News }

// This never mentions renewing, since it may be carrying bad news.
pub fn draft(sponsor_name: Str, story: [News], writer_name: Str) -> Text {
  opening = if story.any(item => item.is_loss()) {
    "I'm writing with news from the colony, and I'm sorry to say that it includes a loss."
  } else {
    "Here is the latest news from the colony."
  }

  // A correction that followed the entry that replaced it would seem to take that back.
  body = story.sorted_by(item => item.correction is none).map(paragraph).join("\n\n")
  "Dear {sponsor_name},\n\n{opening}\n\n{body}\n\nThank you for caring about these penguins.\n\n{writer_name}"
}

fn paragraph(item: News) -> Text {
  (date, what) = (long_date(item.report.date), clause(item.report, "nest {item.nest_code}"))
  if item.correction is some(reason) {
    added = if item.report.note.is_blank() { "" } else { " We added, “{item.report.note.trim()}”" }
    apology = "We told you that on {date}, {what}.{added} I'm sorry, but that wasn't right:"
    loss = item.ending else return "{apology} {reason}"
    return "{apology} {as_sentence(reason)} {ending(loss, item.nest_code)}"
  }

  "On {date}, {what}. {item.report.note}".trim()
}

pub fn ending(loss: Ending, nest_code: Str) -> Text {
  what = clause(Report { kind: loss.kind, date: loss.date, count: loss.count }, "nest {nest_code}")
  "Our log now says that on {long_date(loss.date)}, {what}."
}

// A reason such as "Wrong day" would run into the sentence that follows it.
fn as_sentence(reason: Str) -> Text {
  words = unicode.trim(reason)
  if words.chars.last() is some(c) and unicode.is_word_char(c) { "{words}." } else { words }
}

fn clause(report: Report, nest: Str) -> Text {
  number = ["one", "two", "three", "four"][report.count - 1]
  (eggs, chicks, were) = if report.count == 1 {
    ("egg", "chick", "was")
  } else {
    ("eggs", "chicks", "were")
  }

  match report.kind {
    :pair_back => "the pair came back to {nest} for the season"
    :eggs_laid => "{number} {eggs} {were} laid at {nest}"
    :chicks_hatched => "{number} {chicks} hatched at {nest}"
    :chicks_fledged => "{number} {chicks} fledged from {nest}"
    :field_note => "our team looked in on {nest}"
    :eggs_lost => "{number} {eggs} {were} lost at {nest}"
    :chicks_lost => "{number} {chicks} {were} lost at {nest}"
    :adult_lost => "one of the adults at {nest} was lost"
    :nest_lost => "{nest} was lost"
  }
}

fn long_date(date: time.Date) -> Text { zone.format("%B %-d, %Y", date.start_of_day()) }
