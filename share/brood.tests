import time
import ./events { Count, Kind }

fn brood_after(steps: [(Kind, Count)]) -> Brood {
  date = time.date(Moment.epoch())
  Brood.after(steps.map(((kind, count)) => Report { kind, date, count }))
}

fn summary_after(steps: [(Kind, Count)]) -> Text { brood_after(steps).summary() }

test "a nest is followed through its season" {
  expect summary_after([]) == "Nothing seen yet"
  expect summary_after([(:pair_back, 1), (:field_note, 1)]) == "Pair at the nest"
  expect summary_after([(:eggs_laid, 1), (:eggs_laid, 1), (:adult_lost, 1)]) == "2 eggs"
  expect summary_after([(:eggs_laid, 3), (:chicks_hatched, 2)]) == "2 chicks and 1 egg"
  expect summary_after([(:chicks_hatched, 2), (:chicks_fledged, 1)]) == "1 chick"
  expect summary_after([(:eggs_laid, 2), (:chicks_hatched, 1), (:chicks_fledged, 1)])
    == "1 chick fledged"
}

test "a loss empties the nest only if nothing is left" {
  expect summary_after([(:eggs_laid, 2), (:eggs_lost, 1)]) == "1 egg"
  expect summary_after([(:chicks_hatched, 2), (:chicks_lost, 2)]) == "Empty after a loss"
  expect summary_after([(:eggs_laid, 2), (:nest_lost, 1)]) == "Empty after a loss"
}

test "a second clutch starts afresh" {
  expect summary_after([(:eggs_laid, 2), (:nest_lost, 1), (:eggs_laid, 1)]) == "1 egg"
  expect summary_after([(:chicks_fledged, 2), (:eggs_laid, 1), (:eggs_lost, 1)])
    == "Empty after a loss"
}

test "a nest whose chicks were all lost is empty, even if a visit was missed" {
  expect summary_after([(:eggs_laid, 2), (:chicks_lost, 2)]) == "Empty after a loss"
  expect summary_after([(:chicks_fledged, 2), (:chicks_hatched, 1), (:chicks_lost, 1)])
    == "Empty after a loss"
}

test "no count is negative, whatever visits were missed" (reports: List<Report>) {
  brood = Brood.after(reports)
  expect brood.eggs >= 0 and brood.chicks >= 0 and brood.fledged >= 0
}

test "missing the visit when eggs were laid makes no difference once they've hatched" (
  past: List<(Kind, Count)>,
  hatched: Count,
) {
  unseen = Count.of(hatched - brood_after(past).eggs) else return
  expect brood_after(past + [(:chicks_hatched, hatched)])
    == brood_after(past + [(:eggs_laid, unseen), (:chicks_hatched, hatched)])
}

test "missing the visit when chicks hatched makes no difference once they're lost" (
  past: List<(Kind, Count)>,
  lost: Count,
) {
  // A chick that's found dead after the rest have fledged may be from that clutch or a new one.
  was = brood_after(past)
  if was.fledged > 0 and was.eggs + was.chicks == 0 { return }

  unseen = Count.of(lost - was.chicks) else return
  expect brood_after(past + [(:chicks_lost, lost)])
    == brood_after(past + [(:chicks_hatched, unseen), (:chicks_lost, lost)])
}

// Alone or added up, these fall on both sides of 180 days.
table Gap   | days: Int {
  same_day  | 0
  next_day  | 1
  quarter   | 90
  half_year | 180
  year      | 365
}

data Visit { gap: Gap, kind: Kind, count: Count }

fn log_of(visits: [Visit]) -> List<Report> {
  var log = List<Report>(), date = time.date(Moment.epoch())
  for Visit { gap, kind, count } in visits {
    date = date.plus_days(gap.days) else panic("that isn't a date")
    log.push(Report { kind, date, count })
  }

  log
}

test "no loss leaves a nest looking better, or as though nothing had happened" (
  visits: [Visit; 12],
) {
  log = log_of(visits)
  for i, report in log {
    if not report.kind.is_loss { continue }
    (was, now) = (Brood.after(log[..i]), Brood.after(log[..i + 1]))
    expect now.eggs <= was.eggs and now.chicks <= was.chicks and now.fledged <= was.fledged
    expect now.stage is not :paired | :quiet
    if was.stage is :lost { expect now.stage is :lost }
  }
}

test "a nest is as this season's entries alone would leave it, whatever their dates" (
  visits: [Visit; 12],
) {
  log = log_of(visits)
  var season = List<(Kind, Count)>(), last_day: Int? = none
  for i, report in log {
    if report.kind.name.starts_with("eggs") or report.kind.name.starts_with("chicks") {
      if last_day is some(day) and report.date.day_number() > day + 180 { season.clear() }
      last_day = report.date.day_number()
    }

    season.push((report.kind, report.count))
    expect Brood.after(log[..i + 1]) == brood_after(season)
  }
}

test "losing an adult only shows at a nest that has had nothing else to show" (
  visits: [Visit; 12],
) {
  log = log_of(visits)
  for i, report in log {
    was = Brood.after(log[..i])
    bereaved = log[..i] + [Report { ..report, kind: :adult_lost }]
    if was.stage is not :paired | :quiet {
      expect Brood.after(bereaved) == was
      continue
    }

    expect Brood.after(bereaved).summary() == "An adult was lost"
    as_pair = Brood.after(log[..i] + [Report { ..report, kind: :pair_back }, report])
    is_unchanged = report.kind is :field_note | :adult_lost
    expect Brood.after(bereaved + [report])
      == if is_unchanged { Brood.after(bereaved) } else { as_pair }
  }
}
