// The event that most scenes start from.
import calls { Edit, Seen }
import server/scenarios { TestClient, wait }
import ../../share/density { Density }
import ../../share/event { Attendance, EventDetails, Name, Stage }
import ../../share/field_log { FieldLog }
import ../../share/period { Period }
import ../../share/zone { Area, Zone, ZoneDetails }
import ../events
import ../readings
import ../sample
import ../zones
import ./team { invited, signed_in }

pub const rally = EventDetails {
  title: "Rally",
  place: "Square",
  claimant: "Union",
  claimed: 9_000,
}

pub const steps_details = ZoneDetails { name: "Steps", area: 300 }

// An open log with 2,000 square meters in all, which hold 10,000 people when packed.
pub data Scene { editor: TestClient, id: Text, steps: Text, lawn: Text, gate: Text }

pub fn Scene.new() -> Scene { Scene.set_up_by(signed_in("editor")) }

pub fn Scene.set_up_by(editor: TestClient) -> Scene {
  id = editor.send(Server.events.add(rally))
  steps = editor.send(Server.zones.add(id, steps_details))
  lawn = editor.send(Server.zones.add(id, ZoneDetails { name: "Lawn", area: 1_000 }))
  gate = editor.send(Server.zones.add(id, ZoneDetails { name: "Gate", area: 700 }))
  editor.send(Server.events.open(id, Seen.of(Stage.setting_up)))
  Scene { editor, id, steps, lawn, gate }
}

pub fn Scene.record(self, zone_id: Str, density: Density) {
  _ = @editor.send(Server.readings.record(@id, zone_id, density))
}

// The practice event, which shows 8,500–25,200 against a claim of 20,000.
pub data Practice { editor: TestClient, id: Text }

pub fn Practice.new() -> Practice {
  editor = signed_in("editor")
  Practice { id: editor.send(Server.sample.load()), editor }
}

pub fn Practice.log(self) -> FieldLog { @editor.send(Server.events.one(@id)) }

pub fn Practice.zone(self, name: Str) -> Zone {
  copy (@log().zones.first_where(it => it.details.name == name) else panic("no such zone"))
}

pub fn Practice.add_zone(self, name: Name, area: Area) {
  _ = @editor.send(Server.zones.add(@id, ZoneDetails { name, area }))
}

pub fn Practice.edit_zone(self, old_name: Str, name: Name, area: Area) {
  Zone { id, details, .. } = @zone(old_name)
  change = Edit.of(details, ZoneDetails { ..details, name, area })
  _ = @editor.send(Server.zones.update(@id, id, change))
}

pub fn Practice.remove_zone(self, name: Str) {
  Zone { id, details, .. } = @zone(name)
  @editor.send(Server.zones.remove(@id, id, Seen.of(details)))
}

// Confirms the zones from a screen that shows this log.
pub fn Practice.confirm(self, shown: FieldLog) {
  @editor.send(Server.events.confirm_zones(@id, Seen.of(shown.zoning.revision)))
}

// A time on the day that scenes start, in UTC.
pub fn time_at(hour: Int, minute: Int, second: Int = 0) -> Moment {
  Moment.from_seconds(1_803_859_200) + 1h * hour + 1m * minute + 1s * second
}

expect "{time_at(9, 5)}" == "2027-03-01T09:05:00.000Z"

// From one number of minutes past nine to another.
pub fn past_nine(start: Int, end: Int) -> Period {
  Period { start: time_at(9, start), end: time_at(9, end) }
}

pub fn Practice.set_period(self, period: Period?) {
  @editor.send(Server.events.set_period(@id, Seen.of(@log().period_revision), period))
}

// The practice event as it's loaded at 9:00:10. Ann checks its last two zones at 9:04:10, so the
// bar shows 10,440–17,000. Its period is 9:05 to 9:15.
pub fn Practice.with_period() -> Practice {
  (editor, (ann, _)) = (signed_in("editor"), invited("ann"))
  wait(time_at(9, 0, second: 10) - editor.send(Server.events.time()))
  practice = Practice { id: editor.send(Server.sample.load()), editor }
  practice.set_period(past_nine(5, 15))
  practice.wait_until(4, second: 10)
  _ = practice.record(ann, "South Lawn", :loose)
  _ = practice.record(ann, "Tram Stop", :sparse)
  practice
}

// Waits until this long past nine.
pub fn Practice.wait_until(self, minute: Int, second: Int = 0) {
  wait(time_at(9, minute, second: second) - @editor.send(Server.events.time()))
}

pub fn Practice.record(self, checker: TestClient, name: Str, density: Density) -> Text {
  checker.send(Server.readings.record(@id, @zone(name).id, density))
}

pub fn Practice.close(self) {
  @editor.send(Server.events.close(@id, Seen.of(@log().reopenings)))
}

pub fn Practice.reopen(self) { @editor.send(Server.events.open(@id, Seen.of(@log().stage))) }

pub fn Practice.set_claim(self, claimed: Attendance) {
  details = @log().details
  _ = @editor.send(Server.events.update(@id, Edit.of(details, EventDetails { ..details, claimed })))
}
