// What the screens show during a pause, and the button that ends it.
import test_tabs { css, wait }
import server/scenarios { kill, start }
import ./helpers/scene { Scene }
import ./helpers/screens { bar_on, check_zone }
import ./helpers/team { invited }
import ./main { play }

with scenarios, test_tabs

const button = "The zones cover the place"
const paused = "No verdict yet. The editor is changing the zones."

test "an editor splits a zone while a checker works on, and then confirms from either screen" {
  set_time_limit(2m)
  play(() => {
    practice = Scene.practice()
    (desk, phone) =
      (practice.open_screen(:field), invited("ann").0.open_tab(practice.address(:field)))
    desk.click(each("Field", "Set up"))
    expect not desk.is_visible(button)
    practice.remove_zone("South Lawn")
    practice.add_zone("Lawn East", 600)
    wait(3s)
    expect phone.is_visible("Check next: Tram Stop") and not phone.is_visible(button)
    check_zone(phone, "Lawn East", "Packed")
    wait(1s)
    phone.click("Withdraw")
    phone.click("Withdraw it")
    expect bar_on(phone) == "8,500–19,200 {paused}"
    check_zone(phone, "Lawn East", "Dense")
    expect bar_on(phone) == "9,700–18,000 {paused}"
    practice.add_zone("Lawn West", 1_200)
    wait(3s)
    expect bar_on(phone) == "9,700–24,000 {paused}" and phone.is_visible("Check next: Lawn West")

    desk.click(button)
    wait(3s)
    expect bar_on(phone) == "9,700–24,000 Plausible. The claim lies inside the range."
    expect not desk.is_visible(button)
  })
}

test "no screen gives a paused log a verdict, before or after a restart" {
  set_time_limit(3m)
  play(() => {
    practice = Scene.practice()
    tab = practice.open_screen(:set_up)
    tab.click("Remove South Lawn")
    tab.click("Remove")
    tab.click("Close the log")
    tab.click("Close it")
    expect tab.has_text(css("body"), "Confirm the zones first, and then close the log.")
    wait(3m)
    if each(false, true) {
      kill()
      start([])
    }

    for address in [Text("/"), practice.address(:field)] {
      tab.visit(address)
      expect bar_on(tab) == "8,500–16,200 {paused}" and tab.count(css(".implausible")) == 0
    }

    // The chart has a column for each of 9:01 to 9:03, and one for now.
    tab.click("Report")
    for position in ["3", "0"] {
      tab.type("Time of the finding", position)
      expect tab.texts(css(".statement")) == [paused] and not tab.is_visible("Copy the finding")
      expect tab.count(css("rect.unjudged")) == 4 and tab.count(css(".implausible")) == 0
      expect not tab.screen().contains("lausible") and not tab.screen().contains("It's red")
    }

    practice.confirm(practice.log())
    wait(3s)
    expect tab.count(css("rect.unjudged")) == 0 and tab.count(css("rect.implausible")) == 4
    expect tab.is_visible("Copy the finding") and tab.screen().contains("It's red")
  })
}

test "an editor can't confirm the zones until her screen shows a colleague's change" {
  play(() => {
    practice = Scene.practice()
    practice.remove_zone("Tram Stop")
    tab = invited("eve", :editor).0.open_tab(practice.address(:field))
    tab.set_network(each(:offline, :late_request(1s)))
    tab.click(button)
    practice.remove_zone("South Lawn")
    tab.set_network(:ok)
    wait(5s)
    expect tab.has_text(css("body"), "The zones have changed. Check them, and confirm again.")
    expect bar_on(tab) == "8,500–12,700 {paused}"
    expect tab.has_text(css(".card"), "5 zones, 4,200 m² in all")

    tab.click(button)
    expect bar_on(tab) == "8,500–12,700 Implausible. The claim is 7,300 above the range."
  })
}
