// Keeps Ada's page open in front of Sam while everything around it changes. A letter has to cover
// just what he ticked, of the news that has been on his screen ever since.
import test_tabs { BrowserTab, css }
import server/scenarios { TestClient, wait }
import ../../share/events { Kind }
import ../../share/news { News }
import ../fieldwork
import ../helpers/casts { cast, Cast }
import ../helpers/field_work { log_of, new_event }
import ../helpers/office_work { last_told, story_of, tell }
import ../history
import ../letters
import ../main { play }
import ../people { invited }
import ../story { Story }

with scenarios, test_tabs

type Pick = Int where 0 <= it <= 2

type Step =
  | tick(Pick)
  | tick_all
  | show_withdrawn
  | save
  | fay_enters
  | fay_withdraws(Pick)
  | sue_tells(Pick)
  | sue_undoes(Pick)

// `familiar` is what has been on the screen all along.
data Desk {
  people: Cast,
  sue: TestClient,
  kinds_left: List<Kind>,
  familiar: List<News> = [],
  ticked: List<News> = [],
}

test "a letter covers just what was ticked, whatever colleagues do meanwhile" (run: [Step; 20]) {
  set_time_limit(5m)
  play_at_desk(run)
}

// A made-up run seldom gets this far.
test "the page keeps its word, whichever letters about a wrong entry were undone" {
  next: [Step; 4] = [:sue_tells(0), :sue_undoes(0), :sue_undoes(1), :show_withdrawn]
  play_at_desk([
    :sue_tells(0),
    :fay_withdraws(2),
    next[each(0..4)],
    next[each(0..4)],
    next[each(0..4)],
    :show_withdrawn,
    :tick(0),
    :save,
  ])
}

fn play_at_desk(run: [Step]) {
  play(() => {
    // Each entry is of another kind, so that its box has a label of its own.
    var desk = Desk { people: cast(), sue: invited("sue", :supporter), kinds_left: copy Kind.all }
    for _ in 0..3 { desk.enter() }
    tab = desk.people.sam.open_tab("/sponsors/{desk.people.ada}")
    desk.familiar = desk.shown(tab)
    for step in run {
      desk.perform(tab, step)
      wait(3s)
      desk.compare(tab)
    }
  })
}

fn Desk.perform(edit self, tab: BrowserTab, step: Step) {
  ada = copy @people.ada
  match step {
    :tick(pick) => {
      item = picked(@shown(tab), pick) else return
      tab.click(box_for(item))
      if @ticked.has(item) { @ticked.retain(it => it != item) } else { @ticked.push(item) }
    }
    :tick_all => {
      from_before = @story().untold.filter(it => @familiar.has(it))
      if from_before.size < 2 { return }
      tab.click(css("[aria-label='Untold story'] header button"))
      @ticked.append(from_before.filter(it => not @ticked.has(it)))
    }
    :show_withdrawn => {
      offer = "Wrote about something that has since been withdrawn?"
      if tab.is_visible(offer) { tab.click(offer) }
    }
    :save => if not @ticked.is_empty() { @save(tab) }
    :fay_enters => @enter()
    :fay_withdraws(pick) => {
      standing = log_of(@people.fay, @people.a1).filter(it => it.withdrawn is none)
      entry = picked(standing, pick) else return
      @people.fay.send(Server.fieldwork.withdraw(entry.id, "Wrong nest"))
    }
    :sue_tells(pick) => {
      item = picked(@story().withdrawn + @story().untold, pick) else return
      tell(@sue, ada, [item.id])
    }
    :sue_undoes(pick) => {
      sent = @sue.send(Server.history.of_sponsor(ada))
        .filter(line => line.act is :letter(letter) and letter.undone_by is none)
      line = picked(sent, pick) else return
      @sue.send(Server.letters.undo(ada, line.id))
    }
  }
}

fn Desk.enter(edit self) {
  kind = @kinds_left.pop() else return
  _ = new_event(@people.fay, @people.a1, kind, "2027-02-01", note: "Seen at dawn.")
}

fn Desk.save(self, tab: BrowserTab) {
  promises = tab.texts(css(".story li")).filter(row => row.contains("a correction will follow"))
  promised = @ticked.filter(item => promises.any(row => row.contains(item.headline())))
  tab.click("Mark {@ticked.size} of {@shown(tab).size} as told")
  expect last_told(@sue, @people.ada).map(it => it.id).sorted() == @ticked.map(it => it.id).sorted()

  for item in @ticked {
    is_owed = @story().untold.any(it => it.report == item.report and it.correction is not none)
    expect is_owed == promised.has(item)
  }
}

fn Desk.compare(edit self, tab: BrowserTab) {
  shown = @shown(tab)
  @familiar.retain(it => shown.has(it))
  @ticked.retain(it => shown.has(it))
  for item in shown { expect tab.is_checked(box_for(item)) == @ticked.has(item) }

  untold = @story().untold
  expect untold.all(it => shown.has(it))
  expect tab.count(css(".story .badge")) == untold.count(it => not @familiar.has(it))
}

fn Desk.story(self) -> Story { story_of(@sue, @people.ada) }

fn Desk.shown(self, tab: BrowserTab) -> List<News> {
  now = @story()
  (now.withdrawn + now.untold).filter(it => tab.is_visible(box_for(it)))
}

fn box_for(item: News) -> Text { "Told: {item.headline()} at A1" }

fn picked<T: Copy + Owned>(choices: [T], pick: Pick) -> T? {
  if choices.is_empty() { none } else { some(copy choices[pick % choices.size]) }
}
