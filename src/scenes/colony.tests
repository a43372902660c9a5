import test_tabs { css }
import server/scenarios
import ../fieldwork { new_event, new_nest }
import ../main { play }
import ../nests
import ../people { invited }

with scenarios, test_tabs

test "the colony is counted, drawn and filtered as its logs say" {
  play(() => {
    fay = invited("fay", :field)
    (b1, a10, a2) =
      (new_nest(fay, "B1", "Bluff"), new_nest(fay, "A10", "cove"), new_nest(fay, "A2"))
    _ = new_event(fay, a2, :eggs_laid, "2027-01-02", 3)
    _ = new_event(fay, a2, :chicks_hatched, "2027-02-06", 2)
    fay.send(Server.fieldwork.withdraw(new_event(fay, a2, :nest_lost, "2027-02-09"), "It was A10"))
    _ = new_event(fay, a10, :eggs_laid, "2027-01-03", 2)
    _ = new_event(fay, a10, :nest_lost, "2027-02-09")
    _ = new_event(fay, b1, :chicks_fledged, "2027-02-20", 4)

    tab = invited("sam", :supporter).open_tab("/nests")
    expect tab.texts(css(".stats dd")) == ["3", "1", "2", "4"]
    expect tab.texts(css("h2")) == ["Bluff", "Cove"]
    expect tab.texts(css(".nests .code")) == ["B1", "A2", "A10"]
    expect tab.texts(css(".nests p"))
      == ["4 chicks fledged", "2 chicks and 1 egg", "Empty after a loss"]
    expect tab.texts(css(".nests small"))[1] == "Feb 6, 2027 · 2 chicks hatched"
    expect [".egg", ".chick", ".swimmer"].map(shape => tab.count(css(shape))) == [1, 2, 4]
    expect not tab.is_visible("Add a nest")

    tab.type("Search", "cove")
    expect tab.texts(css(".nests .code")) == ["A2", "A10"]
    tab.type("Stage", "Empty after a loss")
    expect tab.texts(css(".nests .code")) == ["A10"]
  })
}

test "field staff add a nest, and are told if its code is taken" {
  play(() => {
    fay = invited("fay", :field)
    tab = fay.open_tab("/")
    expect tab.is_visible("The field team hasn't added any nests yet.")
    tab.click("Add a nest")
    tab.type("Code", "A1")
    tab.type("Area", "Cove")
    _ = new_nest(fay, "A1")
    tab.click("Add nest")
    expect tab.is_visible("There's already a nest A1.")
    tab.type("Code", "A2")
    tab.click("Add nest")
    expect tab.address() == "/nests/{fay.send(Server.nests.list())[1].id}"
  })
}
