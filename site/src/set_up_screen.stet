// Where an editor states the claim and its period, adds the zones, and opens or closes the log.
import calls { Seen }
import icons { Icon }
import widgets/dialog
import ../../share/field_log { FieldLog }
import ../../share/zone { Zone }
import ../../src/account
import ../../src/events
import ../../src/zones
import ./clock { server_clock }
import ./confirm_zones { ConfirmZones }
import ./event_forms { EditEventDialog }
import ./event_layout { EventLayout }
import ./late_press { send_press }
import ./period_card { PeriodCard }
import ./sketch { SketchEditor }
import ./zone_forms { EditZoneDialog, NewZoneForm }

view SetUpScreen(id: Text) at "/events/{id}/set-up" in EventLayout {
  live log = await Server.events.one(id)
  live is_editor = await Server.account.is_editor()
  live reported = await Server.events.time()
  live clock = server_clock(@reported)

  if @is_editor {
    <ConfirmZones log={@log}/>
    <div class="columns"><ClaimCard log={@log}/><StageCard log={@log} now={@clock.now}/></div>
    <PeriodCard log={@log}/>
    <div class="columns">
      <ZoneList log={@log}/>
      if not @log.is_closed() and not @log.zones.is_empty() {
        <section class="stack">
          <hgroup>
            <h2>"Sketch"</h2>
            <p>"It helps checkers find their way, and doesn't affect the count."</p>
          </hgroup>
          <SketchEditor log={@log}/>
        </section>
      }
    </div>
  } else {
    <p class="empty">"Only an editor can set up an event."</p>
  }
}

view ClaimCard(log: FieldLog) {
  var is_editing = false

  <div class="card stack">
    <h2>"The claim"</h2>
    <p>"{log.details.claimed.with_commas()} people, according to {log.details.claimant}."</p>
    if not log.is_closed() {
      <div><button on.click={@is_editing = true}>"Edit the event"</button></div>
    }
    if @is_editing {
      <EditEventDialog id={log.id} details={log.details} on.close={@is_editing = false}/>
    }
  </div>
}

view StageCard(log: FieldLog, now: Moment) {
  live decision = calls.deciding_on(log.stage)

  action reopen() {
    skip if running

    detail = "Its clock starts again, so the closing figures are replaced by live ones."
    if await dialog.confirm("Reopen this log?", detail: detail, accept: "Reopen") {
      await Server.events.open(log.id, @decision.seen)
    }
  }

  action close() {
    skip if running

    // allow(unchecked-edit): she may close a reopened log as soon as her screen shows it.
    seen = Seen.of(log.reopenings)
    detail = "Checkers won't be able to record any more readings."
    if await dialog.confirm("Close this log?", detail: detail, accept: "Close it") {
      await send_press(
        () => await Server.events.close(log.id, seen),
        () => (await Server.events.one(log.id)).reopenings != seen.value,
      )
    }
  }

  <div class="card stack">
    <h2>"The log"</h2>
    match log.stage {
      :setting_up => {
        <p>"Open it once the zones cover the whole place, with no overlaps."</p>
        <div>
          <button class="primary" on.click={await Server.events.open(log.id, @decision.seen)}>
            "Open the log"
          </button>
        </div>
      }
      :open => {
        <p>{closing_advice(log, now)}</p>
        <div><button on.click={close()}>"Close the log"</button></div>
      }
      :closed(_) => {
        <p>"It's closed, so its claim, its period and its zones can't change."</p>
        <div><button on.click={reopen()}>"Reopen the log"</button></div>
      }
    }
  </div>
}

fn closing_advice(log: FieldLog, now: Moment) -> Str {
  if log.period is none {
    "Close it while the readings are recent, to keep the finding."
  } else if log.is_period_over(now) {
    "The period is over, so closing it won't change the peak."
  } else {
    "Closing it before the period ends cuts the period short."
  }
}

view ZoneList(log: FieldLog) {
  <section class="stack">
    <hgroup>
      <h2>"Zones"</h2>
      <p>{log.zones_text()}</p>
    </hgroup>
    <ul class="list" tabindex="-1">
      for zone in log.zones { <ZoneRow log={log} zone={zone}/> }
    </ul>
    if not log.is_closed() { <NewZoneForm event_id={log.id}/> }
  </section>
}

view ZoneRow(log: FieldLog, zone: Zone) {
  live name = zone.details.name
  live decision = calls.deciding_on(zone.details)
  var is_editing = false

  action remove() {
    skip if running

    if await dialog.confirm("Remove {@name}?", accept: "Remove", is_destructive: true) {
      await Server.zones.remove(log.id, zone.id, @decision.seen)
    }
  }

  <li>
    <div><strong>{@name}</strong><small>{zone.description()}</small></div>
    if not log.is_closed() and not log.readings.any(it => it.zone_id == zone.id) {
      <button class="ghost icon" aria-label="Remove {@name}" on.click={remove()}>
        <Icon name={icons.trash}/>
      </button>
    }
    if not log.is_closed() {
      <button class="ghost icon" aria-label="Edit {@name}" on.click={@is_editing = true}>
        <Icon name={icons.pencil}/>
      </button>
    }
    if @is_editing {
      <EditZoneDialog event_id={log.id} zone={zone} on.close={@is_editing = false}/>
    }
  </li>
}
