// Where a checker taps the pattern that matches a zone. It doesn't show the zone's last reading, or
// the claim, since either could sway them.
import icons { Icon }
import notices { Notices }
import router
import ../../share/density { Density }
import ../../share/zone { Remark, Zone }
import ../../src/events
import ../../src/readings
import ./clock { server_clock }
import ./dot_pattern { DotPattern }
import ./layout { Field, Shell }
import ./undo_offers { offer_undo }

view RecordScreen(id: Text, zone_id: Text) at "/events/{id}/zones/{zone_id}" in Shell {
  live log = await Server.events.one(id)
  live reported = await Server.events.time()
  live clock = server_clock(@reported)
  live found = @log.zones.first_where(it => it.id == zone_id)

  <title>"Record a reading"</title>
  <main class="flow narrow">
    <div class="heading">
      <a class="button icon" href="/events/{id}" aria-label="Back to the zones">
        <Icon name={icons.arrow_left}/>
      </a>
      <hgroup>
        <h1>{@found?.details.name else "That zone is no longer part of this event."}</h1>
        <p>{@found?.description() else ""}</p>
      </hgroup>
    </div>
    <ReadingNotices/>
    if @log.stage is not :open {
      <p class="empty">"This log isn't open, so it takes no readings."</p>
    } else if @found is some(zone) {
      <Patterns event_id={id} zone={zone} now={@clock.now}/>
    }
  </main>
}

view Patterns(event_id: Text, zone: Zone, now: Moment) {
  var note: Remark = ""

  action record(density: Density) {
    skip if running

    id = await Server.readings.record(event_id, zone.id, density, @note, now)
    offer_undo(event_id, id, zone.details.name, density)
    router.return_to("/events/{event_id}")
  }

  if not layout.is_recording { return }
  <div class="patterns" role="group" aria-label="How tightly are people standing?">
    for density in Density.all {
      <button
        class="plain"
        aria-label="{density.label}: {density.hint}"
        disabled={record.running}
        on.click={record(density)}
      >
        <DotPattern density={density}/>
        <strong>{density.label}</strong>
        <small>{density.hint}</small>
      </button>
    }
  </div>
  <p class="muted">
    "Tap the closest match for the whole zone. Each dot is a person, in a patch of 3 by 3 meters."
  </p>
  <Field label="A note, before you tap (optional)" value={edit @note} maxlength="200"/>
}

// Stet would show these at the foot of the window, over the patterns. Those about the signal stay
// there, since they come and go by themselves, and would move a pattern from under a thumb.
view ReadingNotices() {
  <Notices class="reading-notices"/>
  <Notices status class="reading-notices">
    view show(notice) {
      if notice.kind is not (:waiting | :out_of_date) {
        <span>{notice.text}</span><notices.Buttons notice={notice}/>
      }
    }
  </Notices>
}
