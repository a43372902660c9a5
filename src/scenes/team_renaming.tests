// Admins renaming people on the team, and where a new name shows.
import calls { Edit }
import tasks
import test_tabs { BrowserTab, css }
import server/scenarios { TestClient, kill, start }
import ../account { signed_in }
import ../helpers/casts { cast, Cast, cast_told_of }
import ../helpers/field_work { found, new_event }
import ../helpers/office_work { draft_on, undoing_newest }
import ../history
import ../main { play }
import ../people { id_of, invited }

with scenarios, test_tabs

fn rename(team: BrowserTab, was: Str, name: Str) {
  team.click("Change {was}")
  team.click("Change the name")
  team.type("Name", name)
  team.click("Save")
}

fn signature(writer: TestClient, sponsor_id: Str) -> Text {
  draft_on(writer.open_tab("/sponsors/{sponsor_id}")).lines().last() else ""
}

test "the first admin changes their own name, which signs their drafts, even after a restart" {
  play(() => {
    Cast { fay, a1, ada, .. } = cast()
    _ = new_event(fay, a1, :eggs_laid, "2027-01-05")
    rename(signed_in("admin").open_tab("/team"), "Admin", "Ruth Hale")
    expect signature(signed_in("admin"), ada) == "Ruth Hale"
    kill()
    start([])
    expect signature(signed_in("admin"), ada) == "Ruth Hale"
  })
}

test "an old letter shows its writer's new name, but “Undone by” keeps the name of the time" {
  play(() => {
    (Cast { sam, ada, .. }, _) = cast_told_of(found(:nest_lost, "2026-12-20"))
    sam.send(undoing_newest(sam, ada))
    rename(signed_in("admin").open_tab("/team"), "sam", "Sam Roy")
    expect sam.open_tab("/sponsors/{ada}").texts(css(".history li:first-child small"))
      == ["Sam Roy · Mar 1, 2027", "Undone by sam"]
  })
}

test "a name has an invitation's limits, and only an admin can change one" {
  play(() => {
    Cast { fay, sam, .. } = cast()
    admin = signed_in("admin")
    for unfit in [Text(" "), "x".repeat(101)] {
      team = admin.open_tab("/team")
      rename(team, "sam", unfit)
      expect team.is_visible("Enter a name of up to 100 characters.")
      team.click("Cancel")
    }

    for name in ["fay", "sam"] {
      renaming = Server.people.rename(id_of(admin, name), Edit.of(name, "Ruth Hale"))
      for staff in [copy fay, copy sam] {
        expect staff.send(renaming) fails e and e.kind is :forbidden
      }
    }

    expect admin.send(Server.people.rename("nobody", Edit.of("sam", "Ruth Hale"))) fails e
      and e.kind is :not_found
    expect admin.send(Server.people.list()).map(it => it.name) == ["Admin", "fay", "sam"]
  })
}

test "of two admins who rename someone at once, the second hears of the first" {
  play(() => {
    (admins, names) = ([signed_in("admin"), invited("ann", :admin)], ["Anne", "Annie"])
    ann = id_of(admins[0], "ann")
    replies = tasks.map_index(
      2,
      i => admins[i].post_call(Server.people.rename(ann, Edit.of("ann", names[i]))),
    )
    expect replies.count(reply => reply.contains("changed_elsewhere")) == 1
  })
}

// One of each kind of person on the team. Only Ann and the first admin can rename people.
type Who = admin | ann | sam | fay | invitee | leaver

type Step = rename(by_ann: Bool, who: Who) | restart

test "everyone goes by the last name that an admin gave them" (run: [Step; 6]) {
  set_time_limit(2m)
  play(() => {
    Cast { fay, sam, a1, ada } = cast()
    (admin, ann, _) = (signed_in("admin"), invited("ann", :admin), invited("leaver", :field))
    admin.send(Server.people.invite("invitee", "invitee@example.com", :supporter))
    admin.send(Server.people.set_disabled(id_of(admin, "leaver"), true))
    _ = new_event(fay, a1, :eggs_laid, "2027-01-05")
    var names = Map.of(Who.all, who => (who, Text(if who is :admin { "Admin" } else { who.name })))
    for number, step in run {
      match step {
        :rename(by_ann, who) => {
          team = (if by_ann { ann } else { admin }).open_tab("/team")
          rename(team, names[who], "Name {number}")
          team.close()
          names[who] = "Name {number}"
        }
        :restart => {
          kill()
          start([])
        }
      }
    }

    expect admin.send(Server.people.list()).map(it => (it.email, it.name)).sorted()
      == names.map((who, name) => (Text("{who.name}@example.com"), name)).sorted()
    expect [admin, ann, sam].map(writer => signature(writer, ada))
      == [names[:admin], names[:ann], names[:sam]]
    expect sam.send(Server.history.of_sponsor(ada)).map(line => line.by) == [names[:sam]]
  })
}
