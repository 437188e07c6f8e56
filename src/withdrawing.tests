// The message that follows a new reading, on a phone.
import test_tabs { BoundingBox, BrowserTab, css, open_blank_tab, wait }
import server/scenarios
import ./helpers/scene { Scene }
import ./helpers/screens { bar_on }
import ./helpers/team { invited, sign_in_by_form }
import ./main { play }

with scenarios, test_tabs

table Phone | width: Int | height: Int {
  small     | 360        | 640
  medium    | 375        | 667
  wide      | 390        | 664
  tall      | 390        | 844
}

// Ann's Field screen.
fn open_phone(practice: Scene, phone: Phone) -> BrowserTab {
  _ = invited("ann")
  tab = open_blank_tab(browser: "phone")
  tab.add_touch_screen()
  tab.resize(phone.width, phone.height)
  tab.visit(practice.address(:field))
  sign_in_by_form(tab, "ann", "a-password")
  tab
}

fn pick(tab: BrowserTab, zone: Str) { tab.tap(css(".zones strong", text: zone)) }
fn word(label: Str) -> Text { css(".patterns strong", text: label) }

// Touches whatever is this far down the middle of the box.
fn touch(tab: BrowserTab, box: BoundingBox, down: F64 = 0.5) {
  page = tab.bounding_box(css("html"))
  tab.finger_down(css("html"), box.x + box.width / 2.0 - page.x, box.y + box.height * down - page.y)
  tab.finger_up()
}

// Whether no toast or notice lies over any of the six.
fn are_patterns_clear(tab: BrowserTab) -> Bool {
  (patterns, messages) = (tab.bounding_boxes(css(".patterns button")), css(".toast, [role=alert]"))
  tab.texts(messages).is_empty()
    or tab.bounding_boxes(messages).all(message => patterns.all(it => not it.overlaps(message)))
}

const question = "Withdraw your Packed reading of South Lawn?"
const with_packed = "15,700–25,200 Plausible. The claim lies inside the range."

test "a second tap where Packed was doesn't withdraw the reading" {
  set_time_limit(5m)
  (phone, gap) = (each(Phone.small, :medium, :wide, :tall), each(500ms, 2500ms))
  play(() => {
    practice = Scene.practice()
    _ = practice.record_as(invited("bo").0, "South Lawn", :loose)
    tab = open_phone(practice, phone)
    pick(tab, "South Lawn")
    spot = tab.bounding_box(word("Packed"))
    touch(tab, spot)
    wait(gap)
    touch(tab, spot)
    wait(1s)
    expect practice.log().readings.all(it => it.withdrawn_at is none)
    expect bar_on(tab) == with_packed

    if not tab.is_visible(question) { tab.tap("Withdraw") }
    wait(1s)
    tab.tap("Cancel")
    wait(1s)
    expect bar_on(tab) == with_packed and tab.count(css("del")) == 0

    tab.tap("Withdraw")
    expect tab.is_visible(question)
    wait(1s)
    tab.tap("Withdraw it")
    expect tab.texts(css("del")) == ["South Lawn: Packed"]
    expect bar_on(tab) == "10,300–19,800 Implausible. The claim is 200 above the range."
  })
}

test "the last reading's message doesn't cover the next zone's patterns" {
  set_time_limit(3m)
  phone = each(Phone.small, :medium, :wide, :tall)
  play(() => {
    tab = open_phone(Scene.practice(), phone)
    pick(tab, "South Lawn")
    tab.tap(word("Dense"))
    pick(tab, "Tram Stop")
    expect are_patterns_clear(tab)
    wait(600ms)  // Stet drops a tap that comes sooner after Field's buttons have moved.
    touch(tab, tab.bounding_box(css(".patterns button:last-child")), down: 0.75)
    expect tab.texts(css(".entries strong"))[..2] == ["Tram Stop: Packed", "South Lawn: Dense"]
    expect bar_on(tab) == "14,900–21,600 Plausible. The claim lies inside the range."
  })
}

// All that the page can have to say about a reading.
type Outcome = saved | saved_twice | saved_then_closed | unsent | too_late | not_withdrawn

test "whatever became of a reading, no message about it covers a pattern" {
  set_time_limit(5m)
  outcome =
    each(Outcome.saved, :saved_twice, :saved_then_closed, :unsent, :too_late, :not_withdrawn)
  play(() => {
    practice = Scene.practice()
    tab = open_phone(practice, :small)
    pick(tab, "South Lawn")
    if outcome is :unsent { tab.set_network(:offline) }
    if outcome is :too_late { tab.set_network(:late_request(65s)) }
    tab.tap(word("Dense"))
    wait(1s)
    match outcome {
      :saved => {}
      :saved_twice => {
        pick(tab, "Fountain")
        wait(1s)
        tab.tap(word("Loose"))
      }
      :saved_then_closed => {
        practice.close()
        wait(1s)
        practice.reopen()
      }
      :unsent | :too_late => {
        tab.set_network(:offline)
        wait(70s)
        tab.set_network(:ok)
        wait(20s)
        expect tab.is_visible(css("[role=alert]"))
      }
      :not_withdrawn => {
        tab.tap("Withdraw your Dense reading of South Lawn")
        wait(1s)
        tab.set_network(:offline)
        tab.tap("Withdraw it")
        wait(1s)
        tab.tap(css("h1"))
        wait(40s)
        tab.set_network(:ok)
        wait(20s)
      }
    }

    wait(1s)
    if tab.count(css(".patterns")) == 0 { pick(tab, "Tram Stop") }
    for (width, height) in [
      (320, 568), (360, 640), (390, 844), (664, 390), (768, 600), (1280, 500),
    ] {
      tab.resize(width, height)
      expect are_patterns_clear(tab)
    }
  })
}

test "a checker is told that her reading was saved, even if Field is slow to come" {
  set_time_limit(2m)
  play(() => {
    tab = open_phone(Scene.practice(), :small)
    pick(tab, "South Lawn")
    tab.set_network(:lost_request(3), only: "/_calls/account/is_editor")
    tab.tap(word("Dense"))
    wait(1s)
    expect tab.texts(css("h1")) == ["South Lawn"] and tab.count(css(".patterns")) == 0
    expect tab.is_visible("South Lawn recorded as Dense.")
  })
}
