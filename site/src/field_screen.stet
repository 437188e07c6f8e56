// The screen that the team keeps open in the field.
import ../../src/events
import ./clock { server_clock }
import ./event_layout { EventLayout }
import ./range_bar { RangeBar }

view FieldScreen(id: Text) at "/events/{id}" in EventLayout {
  live log = await Server.events.one(id)
  live reported = await Server.events.time()
  live clock = server_clock(@reported)
  live now = @log.time(@clock.now)

  <RangeBar finding={@log.finding(@now)}/>
}
