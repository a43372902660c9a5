import test_tabs { BrowserTab, css }
import server/scenarios { TestClient, kill, start }
import ../account { signed_in }
import ../fieldwork { new_event }
import ../main { play }
import ../sponsors { cast, Cast }

with scenarios, test_tabs

fn rename(team: BrowserTab, was: Str, name: Str) {
  team.click("Change {was}")
  team.click("Change the name")
  team.type("Name", name)
  team.click("Save")
}

fn signature(writer: TestClient, sponsor_id: Str) -> Text {
  tab = writer.open_tab("/sponsors/{sponsor_id}")
  tab.click("A draft to start from")
  tab.click("Copy the draft")
  (tab.copied() else "").lines().last() else ""
}

test "the first admin changes their own name, which signs their drafts, even after a restart" {
  play(() => {
    Cast { fay, a1, ada, .. } = cast()
    _ = new_event(fay, a1, :eggs_laid, "2027-01-05")
    rename(signed_in("admin").open_tab("/team"), "Admin", "Ruth Hale")
    expect signature(signed_in("admin"), ada) == "Ruth Hale"
    kill()
    start([])
    expect signature(signed_in("admin"), ada) == "Ruth Hale"
  })
}
