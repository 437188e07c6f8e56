import test_tabs { BrowserTab, css, wait }
import server/scenarios
import ../share/plot { Plot }
import ./events
import ./main { play }
import ./scene { Scene }

with scenarios, test_tabs

fn draw(tab: BrowserTab, name: Str, corner: Str, opposite: Str) {
  tab.type("Zone to draw", name)
  tab.click(corner)
  tab.click(opposite)
}

test "an editor sketches zones side by side, and the sketch shows each one's crowd" {
  set_time_limit(3m)
  play(() => {
    scene = Scene()
    scene.record(scene.lawn, :dense)
    tab = scene.editor.open_tab("/events/{scene.id}/set-up")
    draw(tab, "Lawn", "Row 6, column 2", "Row 3, column 8")
    draw(tab, "Gate", "Row 6, column 8", "Row 9, column 9")
    expect tab.has_text(css("body"), "That would cover part of Lawn.")
    draw(tab, "Gate", "Row 7, column 8", "Row 9, column 9")

    tab.click("Field")
    expect tab.texts(css(".crowd-dense strong")) == ["Lawn"]
    expect tab.texts(css(".crowd-unknown strong")) == ["Gate"]
    (whole, lawn) = (tab.bounding_box(css(".sketch")), tab.bounding_box(css(".crowd-dense")))
    pixels = [lawn.x - whole.x, lawn.y - whole.y, lawn.width, lawn.height]
    expect pixels.map(it => (it * 10.0 / whole.width).round()) == [1.0, 2.0, 7.0, 4.0]

    wait(1s)
    tab.click("Gate, on the sketch")
    expect tab.texts(css("h1")) == ["Gate"]
  })
}

test "rubbing a zone out of the sketch leaves it in the count" {
  play(() => {
    scene = Scene()
    tab = scene.editor.open_tab("/events/{scene.id}/set-up")
    draw(tab, "Lawn", "Row 1, column 1", "Row 2, column 2")
    expect tab.count(css(".patch")) == 1
    tab.click("Rub it out")
    expect tab.count(css(".patch")) == 0 and tab.is_visible("3 zones, 2,000 m² in all")
  })
}

// Those of Steps, Lawn and Gate.
fn plots_of(scene: Scene) -> List<Plot?> {
  scene.editor.send(Server.events.one(scene.id)).zones.map(it => it.plot)
}

fn square(from: Int, to: Int) -> Plot { Plot { left: from, top: from, right: to, bottom: to } }

test "a rectangle that's tapped while another is being saved goes to its own zone" {
  play(() => {
    scene = Scene()
    tab = scene.editor.open_tab("/events/{scene.id}/set-up")
    tab.set_network(:late_request(8s))
    draw(tab, "Steps", "Row 1, column 1", "Row 2, column 2")
    draw(tab, "Lawn", "Row 4, column 4", "Row 5, column 5")
    tab.type("Zone to draw", "Gate")
    wait(20s)
    expect plots_of(scene) == [some(square(0, 1)), some(square(3, 4)), none]
  })
}
