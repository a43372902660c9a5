import ./events { Kind }

test "every kind of event is worded for a letter" {
  date = time.date(Moment.epoch())
  expect Kind.all.map(kind => clause(Report { kind, date, count: 3 }, "nest A1")) == [
    "the pair came back to nest A1 for the season",
    "three eggs were laid at nest A1",
    "three chicks hatched at nest A1",
    "three chicks fledged from nest A1",
    "our team looked in on nest A1",
    "three eggs were lost at nest A1",
    "three chicks were lost at nest A1",
    "one of the adults at nest A1 was lost",
    "nest A1 was lost",
  ]
}

test "a correction to a field note takes back what the note said" {
  report = Report { kind: :field_note, date: time.date(Moment.epoch()), note: "He's badly hurt." }
  expect paragraph(News { id: "1", nest_code: "A1", report, correction: "That was A2." })
    == "We told you that on January 1, 1970, our team looked in on nest A1. We added, “He's badly hurt.” I'm sorry, but that wasn't right: That was A2."
}

test "a draft takes back all that was wrong, and then tells the rest in order" (drawn: List<News>) {
  var story = drawn.sorted_by(item => item.report.order())

  // Each item is found by its note, so that needs a tag that none of the drawn text has.
  drawn_text = draft("Ada", story, "Sam")
  var tag = 0
  while drawn_text.contains("(season {tag},") { tag += 1 }
  for i in 0..story.size { story[i].report.note = "(season {tag}, visit {i})" }

  letter = draft("Ada", story, "Sam")
  expect story.all(item => letter.contains(item.report.note))

  as_read = story.sorted_by(item => letter.cut_text(item.report.note).0.size)
  expect as_read
    == story.filter(it => it.correction is not none) + story.filter(it => it.correction is none)
}

test "a reason is closed off before a correction's ending, and is otherwise left as it was typed" {
  date = time.date(Moment.epoch())
  item = News { id: "1", nest_code: "A1", report: Report { kind: :nest_lost, date } }
  expect paragraph(News { ..item, correction: "Wrong day" }).ends_with("right: Wrong day")
  loss = Ending { kind: :chicks_lost, date, count: 2 }
  for (typed, shown) in [("Not A2 ", "Not A2."), ("Sorry!", "Sorry!"), ("“No.”", "“No.”")] {
    expect paragraph(News { ..item, correction: typed, ending: loss }).ends_with(
      "right: {shown} Our log now says that on January 1, 1970, two chicks were lost at nest A1."
    )
  }
}
