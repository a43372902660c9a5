import test_tabs { css }
import server/scenarios
import ../../share/events { Kind }
import ../fieldwork
import ../helpers/casts { cast, Cast }
import ../helpers/field_work { new_event, new_nest }
import ../main { play }
import ../nests
import ../people { invited }

with scenarios, test_tabs

test "the colony is counted, drawn and filtered as its logs say" {
  play(() => {
    fay = invited("fay", :field)
    (b1, a10, a2) =
      (new_nest(fay, "B1", "Bluff"), new_nest(fay, "A10", "cove"), new_nest(fay, "A2"))
    _ = new_event(fay, a2, :eggs_laid, "2027-01-02", 3)
    _ = new_event(fay, a2, :chicks_hatched, "2027-02-06", 2)
    fay.send(Server.fieldwork.withdraw(new_event(fay, a2, :nest_lost, "2027-02-09"), "It was A10"))
    _ = new_event(fay, a10, :eggs_laid, "2027-01-03", 2)
    _ = new_event(fay, a10, :nest_lost, "2027-02-09")
    _ = new_event(fay, b1, :chicks_fledged, "2027-02-20", 4)

    tab = invited("sam", :supporter).open_tab("/nests")
    expect tab.texts(css(".stats dd")) == ["3", "1", "2", "4"]
    expect tab.texts(css("h2")) == ["Bluff", "Cove"]
    expect tab.texts(css(".nests .code")) == ["B1", "A2", "A10"]
    expect tab.texts(css(".nests p"))
      == ["4 chicks fledged", "2 chicks and 1 egg", "Empty after a loss"]
    expect tab.texts(css(".nests small"))[1] == "Feb 6, 2027 · 2 chicks hatched"
    expect [".egg", ".chick", ".swimmer"].map(shape => tab.count(css(shape))) == [1, 2, 4]
    expect not tab.is_visible("Add a nest")

    tab.type("Search", "cove")
    expect tab.texts(css(".nests .code")) == ["A2", "A10"]
    tab.type("Stage", "Empty after a loss")
    expect tab.texts(css(".nests .code")) == ["A10"]
  })
}

test "a nest isn't shown as doing well on the strength of last season's chicks" {
  play(() => {
    fay = invited("fay", :field)
    (a, b, c) = (new_nest(fay, "A"), new_nest(fay, "B"), new_nest(fay, "C"))
    (d, e) = (new_nest(fay, "D"), new_nest(fay, "E"))
    for nest in [a, b, c, d] { _ = new_event(fay, nest, :chicks_fledged, "2026-02-10", 2) }
    _ = new_event(fay, a, :nest_lost, "2026-11-20")
    _ = new_event(fay, a, :eggs_lost, "2026-11-21", 2)

    // These are 180 and 181 days after the chicks fledged.
    _ = new_event(fay, b, :eggs_lost, "2026-08-09")
    _ = new_event(fay, c, :eggs_lost, "2026-08-10")
    _ = new_event(fay, d, :nest_lost, "2026-02-11")
    _ = new_event(fay, d, :chicks_lost, "2026-02-12")
    _ = new_event(fay, e, :chicks_hatched, "2025-12-12", 2)
    _ = new_event(fay, e, :eggs_laid, "2026-11-05", 2)

    (tab, empty) = (fay.open_tab("/nests"), "Empty after a loss")
    expect tab.texts(css(".nests p")) == [empty, "2 chicks fledged", empty, empty, "2 eggs"]
    expect tab.texts(css(".stats dd")) == ["5", "2", "0", "4"]
    tab.type("Stage", empty)
    expect tab.texts(css(".nests .code")) == ["A", "C", "D"]
  })
}

test "a nest that has lost an adult says so wherever it's shown, until it has eggs" {
  play(() => {
    Cast { fay, sam, a1, ada } = cast()
    _ = new_event(fay, a1, :pair_back, "2026-10-01")
    for (kind, date, count, state) in [
      (Kind.adult_lost, "2026-10-10", 1, "An adult was lost"),
      (Kind.adult_lost, "2026-10-12", 1, "An adult was lost"),
      (Kind.eggs_laid, "2026-11-05", 2, "2 eggs"),
      (Kind.adult_lost, "2026-11-10", 1, "2 eggs"),
    ] {
      _ = new_event(fay, a1, kind, date, count)
      for (address, part) in [
        ("/nests", ".nests"),
        ("/nests/{a1}", ".nest-heading"),
        ("/sponsors/{ada}", ".sponsorship"),
      ] {
        tab = sam.open_tab(address)
        expect tab.has_text(css(part), state) and tab.count(css(".adult")) == 0
        tab.close()
      }
    }

    _ = new_event(fay, new_nest(fay, "B2"), :adult_lost, "2026-10-10")
    tab = sam.open_tab("/nests")
    expect tab.texts(css(".nests p")) == ["2 eggs", "An adult was lost"]
    tab.type("Stage", "An adult was lost")
    expect tab.texts(css(".nests .code")) == ["B2"]
  })
}

test "an adult that's lost only shows over last season's chicks once the pair is back" {
  play(() => {
    Cast { fay, a1, .. } = cast()
    _ = new_event(fay, a1, :chicks_fledged, "2026-02-10", 2)
    _ = new_event(fay, a1, :adult_lost, "2026-11-10")
    expect fay.open_tab("/nests").texts(css(".nests p")) == ["2 chicks fledged"]
    _ = new_event(fay, a1, :pair_back, "2026-10-01")
    expect fay.open_tab("/nests").texts(css(".nests p")) == ["An adult was lost"]
  })
}

test "field staff add a nest, and are told if its code is taken" {
  play(() => {
    fay = invited("fay", :field)
    tab = fay.open_tab("/")
    expect tab.is_visible("The field team hasn't added any nests yet.")
    tab.click("Add a nest")
    tab.type("Code", "A1")
    tab.type("Area", "Cove")
    _ = new_nest(fay, "A1")
    tab.click("Add nest")
    expect tab.is_visible("There's already a nest A1.")
    tab.type("Code", "A2")
    tab.click("Add nest")
    expect tab.address() == "/nests/{fay.send(Server.nests.list())[1].id}"
  })
}
