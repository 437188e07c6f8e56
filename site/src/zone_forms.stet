// The forms that add a zone and change one.
import editing { Draft }
import widgets/dialog { Dialog }
import ../../share/zone { Zone, ZoneDetails }
import ../../src/zones
import ./layout { DialogButtons, Field }

pub view NewZoneForm(event_id: Text) {
  var draft = Draft<ZoneDetails>.blank()

  <form
    class="card"
    edits={edit @draft}
    key={event_id}
    on.submit={
      _ = await Server.zones.add(event_id, form)
      form.reset()
    }
  >
    <ZoneFields details={edit @draft}/>
    <footer><button>"Add zone"</button></footer>
  </form>
}

pub view EditZoneDialog(event_id: Text, zone: Zone, on.close) {
  var draft = Draft.of(zone.details)

  <Dialog aria-label="Edit the zone" on.close={on.close()}>
    <h2>"Edit the zone"</h2>
    <form
      edits={edit @draft}
      key={zone.id}
      on.submit={
        await Server.zones.update(event_id, zone.id, form)
        on.close()
      }
    >
      <ZoneFields details={edit @draft}/>
      <DialogButtons accept="Save" on.close={on.close()}/>
    </form>
  </Dialog>
}

view ZoneFields(edit details: Draft<ZoneDetails>) {
  <Field label="Zone name" value={edit @details.name} required/>
  <Field label="Standing room, in m²" value={edit @details.area} inputmode="numeric" required/>
  <Field
    label="Landmarks (optional)"
    value={edit @details.landmarks}
    placeholder="From the fountain to the tram stop"
  />
}
