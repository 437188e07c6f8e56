// A closed log takes no withdrawal.
import tasks
import test_tabs { css, wait }
import server/scenarios
import ./events
import ./helpers/scene { Scene }
import ./helpers/screens { bar_on, tap_pattern }
import ./helpers/team { invited }
import ./main { play }
import ./readings

with scenarios, test_tabs

const refusal = "This log is closed. Ask an editor to reopen it."

test "a checker can't change a closed verdict until an editor reopens the log" {
  set_time_limit(2m)
  play(() => {
    (ann, bo, practice) = (invited("ann").0, invited("bo").0, Scene.practice())
    _ = practice.record_as(bo, "South Lawn", :loose)
    anns = practice.record_as(ann, "South Lawn", :dense)
    tab = ann.open_tab(practice.address(:field))
    wait(2m)
    practice.close()
    closed = practice.log()
    expect ann.send(Server.readings.withdraw(practice.id, anns)) fails e and e.message == refusal
    wait(3m)
    expect practice.log() == closed and tab.count(css(".entries button")) == 0
    expect bar_on(tab) == "12,100–21,600 Plausible. The claim lies inside the range."

    practice.reopen()
    wait(3s)
    tab.click("Withdraw your Dense reading of South Lawn")
    tab.click("Withdraw it")
    expect tab.texts(css("del")) == ["South Lawn: Dense"]
    expect bar_on(tab) == "10,300–19,800 Implausible. The claim is 200 above the range."
  })
}

test "a closed log's screen says how to withdraw, and keeps what was withdrawn before" {
  set_time_limit(2m)
  play(() => {
    scene = Scene()
    Scene { editor, id } = scene
    editor.send(Server.readings.withdraw(id, scene.record_as(editor, "Lawn", :dense)))
    scene.record("Gate", :loose)
    scene.close()
    tab = scene.open_screen(:log)
    advice = "This log is closed. Withdrawing a reading needs an editor to reopen it."
    expect tab.is_visible(advice) and tab.count(css("tbody button")) == 0
    expect tab.texts(css("tbody .badge")) == ["Counting", "Withdrawn"]

    scene.reopen()
    wait(3s)
    expect not tab.is_visible(advice) and tab.count(css("tbody button")) == 1
    expect tab.texts(css("tbody .badge")) == ["Counting", "Withdrawn"]
  })
}

test "a new reading's toast loses its button when the log is closed, on any screen" {
  play(() => {
    scene = Scene()
    tab = invited("ann").0.open_tab(scene.zone_address("Lawn"))
    tap_pattern(tab, "Dense")
    tab.click(each("Field", "Events", "Account"))
    expect tab.is_visible("Withdraw")
    scene.close()
    wait(2s)
    expect tab.is_visible("Lawn recorded as Dense.") and not tab.is_visible("Withdraw")
  })
}

test "a checker who presses a toast's button on a screen that's behind is told why not" {
  play(() => {
    scene = Scene()
    tab = invited("ann").0.open_tab(scene.zone_address("Lawn"))
    tap_pattern(tab, "Dense")
    tab.set_network(:offline)
    scene.close()
    wait(1s)
    tab.click("Withdraw")
    tab.click("Withdraw it")
    tab.set_network(:ok)
    wait(5s)
    expect tab.has_text(css("body"), refusal) and tab.count(css("del")) == 0
  })
}

test "a checker whose withdrawal is overtaken by the log's closing is told so" {
  play(() => {
    (scene, ann) = (Scene(), invited("ann").0)
    _ = scene.record_as(ann, "Lawn", :dense)
    tab = ann.open_tab(scene.address(:field))
    tab.set_network(:late_request(1s))
    tab.click("Withdraw your Dense reading of Lawn")
    tab.click("Withdraw it")
    scene.close()
    wait(5s)
    expect tab.has_text(css("body"), refusal) and tab.count(css("del")) == 0
  })
}

test "a withdrawal that races the closing is either in the closing figures or refused" {
  play(() => {
    (scene, ann) = (Scene(), invited("ann").0)
    Scene { editor, id } = scene
    taken = scene.record_as(ann, "Lawn", :dense)
    closing = scene.closing()
    simulate(only: [], () => {
      replies = tasks.map_index(2, i => {
        if i == 0 { return ann.post_call(Server.readings.withdraw(id, taken)) }
        _ = editor.post_call(closing)
        editor.post_call(Server.events.one(id))
      })

      expect replies[1].body == editor.post_call(Server.events.one(id)).body
      stands = scene.log().readings[0].withdrawn_at is none
      expect stands == replies[0].contains(refusal)
    })
  })
}
