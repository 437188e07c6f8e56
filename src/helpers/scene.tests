// The event that a scene starts from, what its editor does to it, and its screens.
import calls { Edit, ExportCall, Seen }
import test_tabs { BrowserTab, open_blank_tab }
import server/scenarios { TestClient, wait }
import ../../share/density { Density }
import ../../share/event { Attendance, EventDetails, Name, Stage }
import ../../share/field_log { FieldLog }
import ../../share/period { Period }
import ../../share/zone { Area, Zone, ZoneDetails }
import ../events
import ../readings
import ../sample
import ../zones
import ./team { invited, sign_in_by_form, signed_in }

pub const rally = EventDetails {
  title: "Rally",
  place: "Square",
  claimant: "Union",
  claimed: 9_000,
}

pub const steps_details = ZoneDetails { name: "Steps", area: 300 }

// A time on the day that scenes start, in UTC.
pub fn time_at(hour: Int, minute: Int, second: Int = 0) -> Moment {
  Moment.from_seconds(1_803_859_200) + 1h * hour + 1m * minute + 1s * second
}

expect "{time_at(9, 5)}" == "2027-03-01T09:05:00.000Z"

// From one number of minutes past nine to another.
pub fn past_nine(start: Int, end: Int) -> Period {
  Period { start: time_at(9, start), end: time_at(9, end) }
}

// Its zones are given by name.
pub data Scene { editor: TestClient, id: Text }

// An open log with Steps of 300 m², a Lawn of 1,000 and a Gate of 700, which hold 10,000 people
// when packed.
pub fn Scene.new() -> Scene { Scene.set_up_by(signed_in("editor")) }

pub fn Scene.set_up_by(editor: TestClient) -> Scene {
  scene = Scene { id: editor.send(Server.events.add(rally)), editor }
  scene.add_zone(steps_details.name, steps_details.area)
  scene.add_zone("Lawn", 1_000)
  scene.add_zone("Gate", 700)
  editor.send(Server.events.open(scene.id, Seen.of(Stage.setting_up)))
  scene
}

// The practice event, which shows 8,500–25,200 against a claim of 20,000.
pub fn Scene.practice() -> Scene {
  editor = signed_in("editor")
  Scene { id: editor.send(Server.sample.load()), editor }
}

// The practice event as it's loaded at 9:00:10. Ann checks its last two zones at 9:04:10, so the
// bar shows 10,440–17,000. Its period is 9:05 to 9:15.
pub fn Scene.practice_with_period() -> Scene {
  (editor, (ann, _)) = (signed_in("editor"), invited("ann"))
  wait(time_at(9, 0, second: 10) - editor.send(Server.events.time()))
  scene = Scene { id: editor.send(Server.sample.load()), editor }
  scene.set_period(past_nine(5, 15))
  scene.wait_until(4, second: 10)
  _ = scene.record_as(ann, "South Lawn", :loose)
  _ = scene.record_as(ann, "Tram Stop", :sparse)
  scene
}

// By the server's clock.
pub fn Scene.now(self) -> Moment { @editor.send(Server.events.time()) }

// Waits until this long past nine.
pub fn Scene.wait_until(self, minute: Int, second: Int = 0) {
  wait(time_at(9, minute, second: second) - @now())
}

pub fn Scene.log(self) -> FieldLog { @editor.send(Server.events.one(@id)) }

pub fn Scene.zone(self, name: Str) -> Zone {
  copy (@log().zones.first_where(it => it.details.name == name) else panic("no such zone"))
}

pub fn Scene.record(self, name: Str, density: Density) { _ = @record_as(@editor, name, density) }

// Returns the reading's id.
pub fn Scene.record_as(self, checker: TestClient, name: Str, density: Density) -> Text {
  checker.send(Server.readings.record(@id, @zone(name).id, density))
}

pub fn Scene.add_zone(self, name: Name, area: Area) {
  _ = @editor.send(Server.zones.add(@id, ZoneDetails { name, area }))
}

pub fn Scene.edit_zone(self, old_name: Str, name: Name, area: Area) {
  Zone { id, details, .. } = @zone(old_name)
  change = Edit.of(details, ZoneDetails { ..details, name, area })
  _ = @editor.send(Server.zones.update(@id, id, change))
}

pub fn Scene.remove_zone(self, name: Str) {
  Zone { id, details, .. } = @zone(name)
  @editor.send(Server.zones.remove(@id, id, Seen.of(details)))
}

// Confirms the zones from a screen that shows this log.
pub fn Scene.confirm(self, shown: FieldLog) {
  @editor.send(Server.events.confirm_zones(@id, Seen.of(shown.zoning.zones_revision)))
}

pub fn Scene.set_period(self, period: Period?) {
  @editor.send(Server.events.set_period(@id, Seen.of(@log().period_revision), period))
}

pub fn Scene.set_claim(self, claimed: Attendance) {
  details = @log().details
  _ = @editor.send(Server.events.update(@id, Edit.of(details, EventDetails { ..details, claimed })))
}

// The call that a screen which is up to date would make, for a race or another sender.
pub fn Scene.closing(self) -> ExportCall<()> {
  Server.events.close(@id, Seen.of(@log().reopenings))
}

pub fn Scene.close(self) { @editor.send(@closing()) }
pub fn Scene.reopen(self) { @editor.send(Server.events.open(@id, Seen.of(@log().stage))) }

pub type Screen = list | field | log | report | set_up

pub fn Scene.address(self, screen: Screen) -> Text {
  match screen {
    :list => "/"
    :field => "/events/{@id}"
    :log => "/events/{@id}/log"
    :report => "/events/{@id}/report"
    :set_up => "/events/{@id}/set-up"
  }
}

// The screen with that zone's patterns.
pub fn Scene.zone_address(self, name: Str) -> Text { "/events/{@id}/zones/{@zone(name).id}" }

// These two open it as the editor.
pub fn Scene.open_screen(self, screen: Screen) -> BrowserTab { @editor.open_tab(@address(screen)) }

pub fn Scene.open_screen_in(self, time_zone: Str, screen: Screen) -> BrowserTab {
  tab = open_blank_tab()
  tab.set_time_zone(time_zone)
  tab.visit(@address(screen))
  sign_in_by_form(tab, "editor", "a-password")
  tab
}
