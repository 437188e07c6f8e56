import test_tabs { css, open_tab, wait }
import server/scenarios { anonymous, checkpoint }
import ./helpers/scene { Scene }
import ./helpers/team { disable, invited, join_by_form, roster_revision, mailed_code, signed_in }
import ./main { play }
import ./people
import ./reset

test "an editor invites another, demotes them, and disables them" with scenarios, test_tabs {
  play(() => {
    (office, since) = (signed_in("editor").open_tab("/account"), checkpoint())
    office.click("People")
    office.type("Their name", "ann")
    office.type("Their email", "ann@example.com")
    office.type("Their role", "editor")
    office.click("Invite")
    anonymous().send(Server.reset.set_password(mailed_code("ann", since), "a-password"))

    ann = signed_in("ann")
    expect ann.send(Server.people.list()).people.size == 2
    office.click("Change ann@example.com")
    office.click("Make checker")
    expect ann.send(Server.people.list()) fails e and e.kind is :forbidden
    office.click("Change ann@example.com")
    office.click("Disable")
    expect ann.send(Server.people.list()) fails e and e.kind is :signed_out
  })
}

test "a checker can't invite anyone, promote themselves or disable a colleague" with scenarios {
  play(() => {
    ((ann, ann_id), (_, bo_id)) = (invited("ann"), invited("bo"))
    seen = roster_revision(signed_in("editor"))
    inviting = Server.people.invite(seen, "cy", "cy@example.com", :checker)
    expect ann.send(inviting) fails e and e.kind is :forbidden
    expect ann.send(Server.people.set_role(ann_id, seen, :editor)) fails e and e.kind is :forbidden
    expect ann.send(Server.people.rename(ann_id, "bo")) fails e and e.kind is :forbidden
    expect ann.send(Server.people.set_disabled(bo_id, seen, true)) fails e and e.kind is :forbidden
  })
}

test "an editor can disable another, even the first, but not themselves" with scenarios {
  play(() => {
    ((ann, _), first) = (invited("ann", :editor), signed_in("editor"))
    disable(ann, "editor")
    expect first.send(Server.people.list()) fails e and e.kind is :signed_out
    expect disable(ann, "ann") fails e and e.kind is :forbidden
  })
}

test "a newcomer sees an event only while they're on the team" with scenarios, test_tabs {
  play(() => {
    scene = Scene()
    tab = open_tab(scene.address(:field))
    join_by_form(tab, "ann")
    expect tab.is_visible("An editor has to let you in before you can see the log.")
    expect not tab.received_text().contains("Rally")

    office = scene.editor.open_tab("/people")
    office.click("Let ann@example.com in")
    wait(5s)
    expect tab.texts(css("h1")) == ["Rally"] and tab.received_text().contains("Rally")

    office.click("Change ann@example.com")
    office.click("Take off the team")
    wait(5s)
    expect not tab.screen().contains("Rally") and not tab.title().contains("Rally")
  })
}

test "the first editor puts her own name to her readings" with scenarios, test_tabs {
  play(() => {
    scene = Scene()
    scene.record("Lawn", :dense)
    tab = scene.editor.open_tab("/people")
    tab.click("Change editor@example.com")
    tab.click("Rename")
    tab.type("The name to show for editor@example.com", "Maren")
    tab.click("Save")
    tab.visit(scene.address(:field))
    expect tab.is_visible("Dense · Maren, just now")
  })
}
