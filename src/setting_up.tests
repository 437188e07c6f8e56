// An editor's work, through the page.
import test_tabs { BrowserTab, css }
import server/scenarios
import ./helpers/scene { Scene }
import ./helpers/team { invited, signed_in }
import ./main { play }

with scenarios, test_tabs

fn add_zone(tab: BrowserTab, name: Str, area: Str) {
  tab.type("Zone name", name)
  tab.type("Standing room, in m²", area)
  tab.click("Add zone")
}

test "an editor adds an event and its zones, and opens the log" {
  play(() => {
    tab = signed_in("editor").open_tab("/")
    tab.click("New event")
    tab.type("Event", "Rally")
    tab.type("Place", "Square")
    tab.type("Who makes the claim", "the union")
    tab.type("People claimed", "20000")
    tab.click("Add event")
    expect tab.is_visible("20,000 people, according to the union.")

    add_zone(tab, "Lawn", "1000")
    add_zone(tab, "Steps", "300")
    add_zone(tab, "Pond", "50")
    tab.click("Remove Pond")
    tab.click("Remove")
    expect tab.is_visible("2 zones, 1,300 m² in all")
    tab.click("Open the log")
    expect tab.texts(css(".badge")) == ["Open"]
  })
}

test "a mistake in a zone is explained, and what was typed stays" {
  play(() => {
    scene = Scene()
    tab = scene.open_screen(:set_up)
    add_zone(tab, "Pond", "0")
    expect tab.is_visible("Enter whole square meters, from 1 to 10,000,000.")
    add_zone(tab, "lawn", "50")
    expect tab.is_visible("There's already a zone with that name.")
      and tab.value("Zone name") == "lawn"
  })
}

test "an editor corrects an area and the claim, and then closes and reopens the log" {
  play(() => {
    scene = Scene()
    tab = scene.open_screen(:set_up)
    tab.click("Edit Steps")
    tab.type("Standing room, in m²", "450")
    tab.click("Save")
    tab.click("Edit the event")
    tab.type("People claimed", "12000")
    tab.click("Save")
    expect tab.is_visible("3 zones, 2,150 m² in all")
      and tab.is_visible("12,000 people, according to Union.")

    tab.click("The zones cover the place")
    tab.click("Close the log")
    tab.click("Close it")
    expect tab.has_text(css(".badge"), "Closed Mar 1, 2027")
    controls: List<Text> = ["Edit the event", "Edit Steps", "Remove Steps", "Add zone"]
    expect not controls.any(label => tab.is_visible(label))
    tab.click("Reopen the log")
    tab.click("Reopen")
    expect controls.all(label => tab.is_visible(label))
    expect tab.texts(css(".badge")) == ["Open"]
  })
}

test "a checker is offered none of that" {
  play(() => {
    scene = Scene()
    tab = invited("ann").0.open_tab("/")
    expect not tab.is_visible("New event") and not tab.is_visible("People")
    tab.visit(scene.address(:set_up))
    expect tab.is_visible("Only an editor can set up an event.") and not tab.is_visible("Set up")
  })
}
