// What the log shows.
import test_tabs { BrowserTab, css, wait }
import server/scenarios
import ./helpers/scene { Scene }
import ./helpers/screens { range_on }
import ./helpers/team { invited }
import ./main { play }
import ./readings

with scenarios, test_tabs

fn column_on(tab: BrowserTab, number: Int) -> List<Text> {
  tab.texts(css("tbody tr > :nth-child({number})"))
}

// The spreadsheet's rows, without their times.
fn download(tab: BrowserTab) -> List<Text> {
  tab.click("Download all")
  tab.downloads()[0].text().lines()[1..].map(line => (line.cut(',').1 else "").replace(`"`, ""))
}

test "the log lists readings newest first, and says which of them count" {
  play(() => {
    scene = Scene()
    scene.record("Gate", :empty)
    wait(21m)
    scene.record("Lawn", :loose)
    with_note = Server.readings.record(scene.id, scene.zone("Lawn").id, :tight, "=By the oak")
    _ = invited("ann").0.send(with_note)
    tab = scene.open_screen(:log)
    expect column_on(tab, 1) == ["Lawn", "Lawn", "Gate"]
    expect column_on(tab, 2) == ["Mar 1, 9:21 AM", "Mar 1, 9:21 AM", "Mar 1, 9:00 AM"]
    expect column_on(tab, 3) == ["Tight, 3–4 per m²", "Loose, 1–2 per m²", "Empty, 0–0.2 per m²"]
    expect column_on(tab, 4) == ["ann", "Editor", "Editor"]
    expect column_on(tab, 6) == ["Counting", "Replaced", "Stale"]

    expect download(tab) == [
      "Lawn,Tight,3–4,ann,'=By the oak,Counting",
      "Lawn,Loose,1–2,Editor,,Replaced",
      "Gate,Empty,0–0.2,Editor,,Stale",
    ]
  })
}

test "a checker withdraws their own reading, and everyone sees it struck through" {
  play(() => {
    (scene, ann) = (Scene(), invited("ann").0)
    scene.record("Steps", :packed)
    _ = scene.record_as(ann, "Lawn", :loose)
    (phone, desk) = (ann.open_tab(scene.address(:field)), scene.open_screen(:log))
    expect phone.is_visible("Withdraw your Loose reading of Lawn")
      and phone.count(css(".entries button")) == 1
    expect desk.is_visible("Withdraw your Packed reading of Steps")
      and desk.count(css("tbody button")) == 1

    phone.click("Withdraw your Loose reading of Lawn")
    phone.click("Withdraw it")
    wait(3s)
    expect phone.texts(css(".entries strong")) == ["Lawn: Loose", "Steps: Packed"]
    expect phone.texts(css("del")) == ["Lawn: Loose"] and range_on(phone) == "1,200–10,000"
    expect desk.texts(css("tbody tr > :first-child del")) == ["Lawn"]
    expect column_on(desk, 6) == ["Withdrawn", "Counting"]
  })
}

test "a withdrawn reading stays in the download, and the one before it is marked as counting" {
  play(() => {
    scene = Scene()
    Scene { editor, id } = scene
    scene.record("Lawn", :loose)
    slip = scene.record_as(editor, "Lawn", :packed)
    editor.send(Server.readings.withdraw(id, slip))
    tab = scene.open_screen(:log)
    expect column_on(tab, 6) == ["Withdrawn", "Counting"]
    expect download(tab) == ["Lawn,Packed,4–5,Editor,,Withdrawn", "Lawn,Loose,1–2,Editor,,Counting"]
  })
}

test "a search narrows the Log, in the device's time zone, and the download has it all in UTC" {
  set_time_limit(2m)
  play(() => {
    practice = Scene.practice_with_period()
    tab = practice.open_screen_in("Asia/Kolkata", :log)
    tab.type(css("input[type=search]"), "Packed")
    wait(1s)
    expect column_on(tab, 1) == ["Hall Steps"] and column_on(tab, 2) == ["Mar 1, 2:30 PM"]

    tab.click("Download all")
    file = tab.downloads()[0]
    lines = file.text().replace(`"`, "").replace("\u{feff}", "").lines().map(line => Text(line))
    expect file.name == "field-log.csv" and lines.size == 1 + 7
    expect lines[0] == "Time (UTC),Zone,Density,People per m²,Checker,Note,Status"
    expect lines[1].starts_with("2027-03-01T09:04") and lines[1].contains(",Tram Stop,")
  })
}

test "the field screen has the six newest readings" {
  play(() => {
    scene = Scene()
    scene.record("Gate", :empty)
    for _ in 0..5 { scene.record("Lawn", :loose) }
    scene.record("Steps", :tight)
    tab = scene.open_screen(:field)
    expect tab.texts(css(".entries strong")).join(", ")
      == "Steps: Tight" + ", Lawn: Loose".repeat(5)
    tab.click("See all 7 readings")
    expect column_on(tab, 1).last() == "Gate"
  })
}
