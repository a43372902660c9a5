import test_tabs { css }
import server/scenarios { wait }
import ../../share/events { Kind }
import ../helpers/field_work { found, log_of, new_event, new_nest }
import ../main { play }
import ../people { invited }

with scenarios, test_tabs

test "an event is entered once, whatever the network does" {
  play(() => {
    fay = invited("fay", :field)
    tab = fay.open_tab("/nests/{new_nest(fay, "A1")}")
    expect tab.is_visible("Nothing has been entered for this nest yet.")
    tab.click("Eggs laid")
    tab.type("How many", "2")
    tab.type("Note", "Both warm.")
    tab.set_network(each(:ok, :lost_request(1), :lost_reply(1)))
    tab.click("Add to the log")
    wait(45s)
    expect tab.texts(css(".words > *"))
      == ["2 eggs laid Mar 1, 2027", "Both warm.", "Entered by fay"]
    expect tab.is_visible("Cove · 2 eggs") and tab.value("Note") == ""
  })
}

test "a mistake in an entry is explained" {
  play(() => {
    fay = invited("fay", :field)
    tab = fay.open_tab("/nests/{new_nest(fay, "A1")}")
    tab.click("Add to the log")
    expect tab.is_visible("Nothing has been entered for this nest yet.")
      and tab.count(css("[aria-invalid=true]")) > 0
    tab.click("Field note")
    tab.click("Add to the log")
    expect tab.is_visible("Say what you saw.")
    tab.type("Note", "Preening.")
    tab.type("Date", "2027-03-09")
    tab.click("Add to the log")
    expect tab.is_visible("That date hasn't come yet.") and tab.value("Note") == "Preening."
  })
}

test "a lost nest can be entered after a number was cleared for another kind" {
  play(() => {
    fay = invited("fay", :field)
    tab = fay.open_tab("/nests/{new_nest(fay, "A1")}")
    tab.click("Eggs lost")
    tab.type("How many", "")
    tab.click("Nest lost")
    tab.click("Add to the log")
    expect tab.texts(css(".timeline strong")) == ["Nest lost"]
  })
}

test "an entry or a correction goes by just the fields that show, whatever was typed before" {
  play(() => {
    fay = invited("fay", :field)
    a1 = new_nest(fay, "A1")
    _ = new_event(fay, a1, :eggs_laid, "2027-03-01")
    tab = fay.open_tab("/nests/{a1}")
    submit = each("Add to the log", "Save correction")
    if submit == "Save correction" {
      tab.click("Change 1 egg laid")
      tab.click("Correct it")
      tab.type("What was wrong?", "I looked again.")
    }

    (typed, kind) = (each("", "7", "2"), Kind.all[each(0..Kind.all.size)])
    tab.click("Eggs lost")
    tab.type("How many", typed)
    tab.type("Note", "At dawn.")
    tab.click(kind.label)
    tab.click(submit)

    logged = log_of(fay, a1).map(it => it.report)
    saved = logged.filter(it => it.note == "At dawn.")
    if kind.is_counted and typed != "2" {
      expect saved.is_empty() and tab.attribute("How many", "aria-invalid") == "true"
    } else {
      expect saved == [found(kind, "2027-03-01", if kind.is_counted { 2 } else { 1 }, "At dawn.")]
    }
  })
}

test "field staff correct one entry, withdraw another, and name the pair" {
  play(() => {
    fay = invited("fay", :field)
    a1 = new_nest(fay, "A1")
    _ = new_event(fay, a1, :eggs_laid, "2027-01-05")
    _ = new_event(fay, a1, :nest_lost, "2027-02-01")
    tab = fay.open_tab("/nests/{a1}")
    tab.click("Change 1 egg laid")
    tab.click("Correct it")
    tab.type("How many", "2")
    tab.type("What was wrong?", "One was hidden.")
    tab.click("Save correction")
    tab.click("Change Nest lost")
    tab.click("Withdraw it")
    tab.type("What was wrong?", "That was A2.")
    tab.click("Withdraw entry")
    expect tab.texts(css("del")) == ["Nest lost", "1 egg laid"] and tab.is_visible("Cove · 2 eggs")
    expect tab.is_visible("Withdrawn by fay: That was A2.")

    tab.click("Edit nest")
    tab.type("The pair's names (optional)", "Pip and Kelp")
    tab.click("Save")
    expect tab.texts(css("h1")) == ["A1 Pip and Kelp"]

    office = invited("sam", :supporter).open_tab("/nests/{a1}")
    expect office.count(css(".timeline li")) == 3 and office.count(css("main button")) == 0
  })
}
