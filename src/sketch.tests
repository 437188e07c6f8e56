import test_tabs { BrowserTab, css, wait }
import server/scenarios
import ../share/plot { Plot }
import ./helpers/scene { Scene }
import ./main { play }

with scenarios, test_tabs

fn draw(tab: BrowserTab, name: Str, corner: Str, opposite: Str) {
  tab.type("Zone to draw", name)
  tab.click(corner)
  tab.click(opposite)
}

test "an editor sketches zones side by side, and the sketch shows each one's crowd" {
  set_time_limit(3m)
  play(() => {
    scene = Scene()
    scene.record("Lawn", :dense)
    tab = scene.open_screen(:set_up)
    draw(tab, "Lawn", "Row 6, column 2", "Row 3, column 8")
    draw(tab, "Gate", "Row 6, column 8", "Row 9, column 9")
    expect tab.has_text(css("body"), "That would cover part of Lawn.")
    draw(tab, "Gate", "Row 7, column 8", "Row 9, column 9")

    tab.click("Field")
    expect tab.texts(css(".crowd-dense strong")) == ["Lawn"]
    expect tab.texts(css(".crowd-unknown strong")) == ["Gate"]
    (whole, lawn) = (tab.bounding_box(css(".sketch")), tab.bounding_box(css(".crowd-dense")))
    pixels = [lawn.x - whole.x, lawn.y - whole.y, lawn.width, lawn.height]
    expect pixels.map(it => (it * 10.0 / whole.width).round()) == [1.0, 2.0, 7.0, 4.0]

    wait(1s)
    tab.click("Gate, on the sketch")
    expect tab.texts(css("h1")) == ["Gate"]
  })
}

test "rubbing a zone out of the sketch leaves it in the count" {
  play(() => {
    scene = Scene()
    tab = scene.open_screen(:set_up)
    draw(tab, "Lawn", "Row 1, column 1", "Row 2, column 2")
    expect tab.count(css(".patch")) == 1
    tab.click("Rub it out")
    expect tab.count(css(".patch")) == 0 and tab.is_visible("3 zones, 2,000 m² in all")
  })
}

// Those of Steps, Lawn and Gate.
fn plots_of(scene: Scene) -> List<Plot?> { scene.log().zones.map(it => it.plot) }

fn square(from: Int, to: Int) -> Plot { Plot { left: from, top: from, right: to, bottom: to } }

test "a rectangle that's tapped while another is being saved goes to its own zone" {
  play(() => {
    scene = Scene()
    tab = scene.open_screen(:set_up)
    tab.set_network(:late_request(8s))
    draw(tab, "Steps", "Row 1, column 1", "Row 2, column 2")
    draw(tab, "Lawn", "Row 4, column 4", "Row 5, column 5")
    tab.type("Zone to draw", "Gate")
    wait(20s)
    expect plots_of(scene) == [some(square(0, 1)), some(square(3, 4)), none]
  })
}

type Chosen = Int where 0 <= it < 3
type Step = choose(Chosen) | tap(is_far: Bool) | rub_out | lose_signal | find_signal
type Steps = List<Step> where it.size <= 16

// Each zone has a stretch of the diagonal to itself, so none is refused for covering another.
test "whatever the network does, each zone ends up where it was last tapped twice" (steps: Steps) {
  set_time_limit(3m)
  play(() => {
    scene = Scene()
    tab = scene.open_screen(:set_up)
    draw(tab, "Gate", "Row 7, column 7", "Row 9, column 9")
    tab.set_network(:offline)
    draw(tab, "Steps", "Row 1, column 1", "Row 3, column 3")
    var drawn: List<Plot?> = [square(0, 2), none, square(6, 8)], chosen = 0, corner: Int? = none
    for step in steps {
      match step {
        :choose(zone) => if zone != chosen {
          tab.type("Zone to draw", ["Steps", "Lawn", "Gate"][zone])
          (chosen, corner) = (zone, none)
        }
        :tap(is_far) => {
          line = chosen * 3 + (if is_far { 1 } else { 0 })
          tab.click("Row {line + 1}, column {line + 1}")
          if corner is some(first) { drawn[chosen] = square(min(first, line), max(first, line)) }
          corner = if corner is none { line } else { none }
        }
        :rub_out => if tab.is_visible("Rub it out") {
          tab.click("Rub it out")
          drawn[chosen] = none
        }
        :lose_signal => tab.set_network(:offline)
        :find_signal => tab.set_network(:ok)
      }

      wait(600ms)
    }

    tab.set_network(:ok)
    wait(15s)
    expect plots_of(scene) == drawn
  })
}

test "rectangles that are waiting their turn are still saved if she leaves the screen" {
  play(() => {
    scene = Scene()
    tab = scene.open_screen(:set_up)
    tab.set_network(:late_request(8s))
    draw(tab, "Steps", "Row 1, column 1", "Row 2, column 2")
    draw(tab, "Lawn", "Row 4, column 4", "Row 5, column 5")
    draw(tab, "Gate", "Row 7, column 7", "Row 8, column 8")
    tab.click("Events")
    wait(20s)
    expect plots_of(scene) == [some(square(0, 1)), some(square(3, 4)), some(square(6, 7))]
  })
}
