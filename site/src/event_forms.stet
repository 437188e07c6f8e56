// The forms that add an event and change its claim.
import editing { Draft }
import router
import widgets/dialog { Dialog }
import ../../share/event { EventDetails }
import ../../src/events
import ./layout { DialogButtons, Field }

pub view NewEventDialog(on.close) {
  var draft = Draft<EventDetails>.blank()

  <Dialog aria-label="A new event" on.close={on.close()}>
    <h2>"A new event"</h2>
    <form
      edits={edit @draft}
      key={1}
      on.submit={
        id = await Server.events.add(form)
        router.push("/events/{id}/set-up")
      }
    >
      <EventFields details={edit @draft}/>
      <DialogButtons accept="Add event" on.close={on.close()}/>
    </form>
  </Dialog>
}

pub view EditEventDialog(id: Text, details: EventDetails, on.close) {
  var draft = Draft.of(details)

  <Dialog aria-label="The event and its claim" on.close={on.close()}>
    <h2>"The event and its claim"</h2>
    <form
      edits={edit @draft}
      key={id}
      on.submit={
        await Server.events.update(id, form)
        on.close()
      }
    >
      <EventFields details={edit @draft}/>
      <DialogButtons accept="Save" on.close={on.close()}/>
    </form>
  </Dialog>
}

view EventFields(edit details: Draft<EventDetails>) {
  <Field label="Event" value={edit @details.title} required/>
  <Field label="Place" value={edit @details.place} required/>
  <Field
    label="Who makes the claim"
    value={edit @details.claimant}
    placeholder="the organizers"
    required
  />
  <Field label="People claimed" value={edit @details.claimed} inputmode="numeric" required/>
}
