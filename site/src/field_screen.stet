// The screen that the team keeps open in the field.
import ../../src/account
import ../../src/events
import ./check_next { CheckNext }
import ./confirm_zones { ConfirmZones }
import ./event_layout { EventLayout }
import ./hearing { server_time }
import ./log_entries { LogEntries }
import ./log_rows { rows_of }
import ./peak_line { PeakLine }
import ./range_bar { RangeBar }
import ./sketch { Sketch }
import ./zone_tiles { ZoneTiles }

const entries_shown = 6

view FieldScreen(id: Text) at "/events/{id}" in EventLayout {
  live log = await Server.events.one(id)
  live is_editor = await Server.account.is_editor()
  live stamp = await Server.events.stamp(id)
  live server = server_time(@stamp)
  live time = @server.for_log(@log)
  live now = @time.now
  live rows = rows_of(@log, @now)

  <RangeBar finding={@log.current_finding(@now)}/>
  if @log.period is some(period) {
    <PeakLine log={@log} period={period} time={@time}/>
  }
  if @is_editor { <ConfirmZones log={@log}/> }
  if @log.stage is :open { <CheckNext log={@log} now={@now}/> }
  <section class="stack">
    <h2>
      match @log.stage {
        :setting_up => "Zones"
        :open => "Pick a zone to record"
        :closed(_) => "The zones when the log was closed"
      }
    </h2>
    <div class="columns">
      if @log.zones.any(it => it.plot is not none) { <div><Sketch log={@log} now={@now}/></div> }
      <div><ZoneTiles log={@log} now={@now}/></div>
    </div>
  </section>
  <section class="stack">
    <h2>"Latest readings"</h2>
    <LogEntries event_id={id} rows={@rows[..min(@rows.size, entries_shown)]}/>
    if @rows.size > entries_shown {
      <a class="button" href="/events/{id}/log">"See all {@rows.size.with_commas()} readings"</a>
    }
  </section>
}
