// How an editor ends the pause that follows a change to the zones.
import calls { Seen }
import ../../share/field_log { FieldLog }
import ../../src/events

pub view ConfirmZones(log: FieldLog) {
  // allow(unchecked-edit): she may confirm a colleague's change as soon as her screen shows it.
  live seen = Seen.of(log.zoning.zones_revision)

  if log.zoning.is_paused and not log.is_closed() {
    <div class="card row">
      <p>"The verdict is paused until you confirm {log.zones_text()}."</p>
      <button class="primary end" on.click={await Server.events.confirm_zones(log.id, @seen)}>
        "The zones cover the place"
      </button>
    </div>
  }
}
