// Works out what's in a nest now from its log.
import time
import ./events { Report }

pub table Stage | label: Str {
  quiet         | "Nothing seen yet"
  paired        | "Pair at the nest"
  adult_lost    | "An adult was lost"
  eggs          | "On eggs"
  chicks        | "Raising chicks"
  fledged       | "Fledged"
  lost          | "Empty after a loss"
}

pub data Brood { stage: Stage = :quiet, eggs: Int = 0, chicks: Int = 0, fledged: Int = 0 }

// An entry about eggs or chicks starts a new season if the last one is more than this much older.
const season_gap_days = 180

// `reports` has the oldest first.
pub fn Brood.after(reports: [Report]) -> Brood {
  var brood = Brood {}, last_counted: time.Date? = none
  for report in reports {
    if report.kind.is_counted {
      if last_counted is some(date) and time.days_between(date, report.date) > season_gap_days {
        brood = Brood {}
      }

      last_counted = report.date
    }

    brood.apply(report)
  }

  brood
}

// A visit can be missed, so chicks may hatch from eggs that nobody counted. That's why each count
// stops at zero.
fn Brood.apply(edit self, report: Report) {
  match report.kind {
    :field_note => {}
    :adult_lost => if @stage is :quiet | :paired { @stage = :adult_lost }
    :eggs_lost | :chicks_lost if @stage is :lost => {}  // Even if some chicks fledged first.
    :pair_back => self = Brood { stage: :paired }
    :nest_lost => self = Brood { stage: :lost, fledged: @fledged }
    :eggs_laid => {
      if @stage is :fledged | :lost { self = Brood {} }
      @eggs += report.count
      @settle()
    }
    :chicks_hatched => {
      if @stage is :fledged | :lost { self = Brood {} }
      @eggs = max(0, @eggs - report.count)
      @chicks += report.count
      @settle()
    }
    :chicks_fledged => {
      @eggs = 0  // One that hasn't hatched by now never will.
      @chicks = max(0, @chicks - report.count)
      @fledged += report.count
      @settle()
    }
    :eggs_lost => {
      @eggs = max(0, @eggs - report.count)
      @settle()
    }
    :chicks_lost => {
      hatched_unseen = max(0, report.count - @chicks)
      @eggs = max(0, @eggs - hatched_unseen)
      @chicks = max(0, @chicks - report.count)
      @settle()
    }
  }
}

fn Brood.settle(edit self) { @stage = stage_with(@chicks > 0, @eggs > 0, @fledged > 0) }

table stage_with(has_chicks: Bool, has_eggs: Bool, has_fledged: Bool) -> Stage {
  true | _    | _    => :chicks
  _    | true | _    => :eggs
  _    | _    | true => :fledged
  _    | _    | _    => :lost
}

pub fn Brood.summary(self) -> Text {
  (eggs, chicks) = (@eggs.with_noun("egg", "eggs"), @chicks.with_noun("chick", "chicks"))
  match @stage {
    :eggs => eggs
    :chicks => if @eggs > 0 { "{chicks} and {eggs}" } else { chicks }
    :fledged => "{@fledged.with_noun("chick", "chicks")} fledged"
    :quiet | :paired | :adult_lost | :lost => @stage.label
  }
}
