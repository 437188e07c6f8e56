// The place from above: a sketch that shows each zone's crowd, and the grid that it's drawn on.
import ../../share/field_log { FieldLog }
import ../../share/plot { Cell, Plot, grid_size }
import ../../share/reading { known_density }
import ../../src/zones

pub view Sketch(log: FieldLog, now: Moment) {
  <div class="sketch">
    for zone in log.zones {
      placed = zone.plot else continue
      density = known_density(log.readings, zone.id, now)
      <Patch at={placed} class="crowd-{density?.name else "unknown"}">
        <span class="name">
          <strong>{zone.details.name}</strong>{density?.label else "Unknown"}
        </span>
        if log.stage is :open {
          <a
            href="/events/{log.id}/zones/{zone.id}"
            aria-label="{zone.details.name}, on the sketch"
          ></a>
        }
      </Patch>
    }
  </div>
}

// Two taps place a zone, since that works with a finger, a mouse and a keyboard alike.
pub view SketchEditor(log: FieldLog) {
  var chosen_id = ""
  var corner: Cell? = none
  live chosen = log.zones.first_where(it => it.id == @chosen_id)

  fn tap(cell: Cell) {
    first = @corner else {
      @corner = cell
      return
    }

    @corner = none
    place(@chosen_id, Plot.between(first, cell))
  }

  // By its turn another zone may have been chosen, so this is told which.
  action place(zone_id: Text, plot: Plot?) {
    queue if running

    await Server.zones.place(log.id, zone_id, plot)
  }

  <label>
    "Zone to draw"
    <select value={edit @chosen_id} on.change={@corner = none}>
      <option value="">"Choose a zone"</option>
      for zone in log.zones { <option value={zone.id}>{zone.details.name}</option> }
    </select>
  </label>
  <p role="status">
    if @chosen is none {
      "Choose a zone, and then tap two of its corners."
    } else if @corner is none {
      "Tap one corner."
    } else {
      "Now tap the opposite corner."
    }
  </p>
  <div class="sketch">
    for zone in log.zones {
      placed = zone.plot else continue
      <Patch at={placed} class.chosen={zone.id == @chosen_id}>
        <span class="name"><strong>{zone.details.name}</strong></span>
      </Patch>
    }
    <div class="cells">
      for row in 0..grid_size {
        for column in 0..grid_size {
          <button
            class="plain"
            aria-label="Row {row + 1}, column {column + 1}"
            aria-pressed={@corner == Cell { column, row }}
            disabled={@chosen is none}
            on.click={tap(Cell { column, row })}
          ></button>
        }
      }
    </div>
  </div>
  if @chosen?.plot is not none {
    <button on.click={place(@chosen_id, none)}>"Rub it out"</button>
  }
}

view Patch(at: Plot, children: view(), ...div) {
  <div
    class="patch"
    style.left="{percent(at.left)}%"
    style.top="{percent(at.top)}%"
    style.right="{100 - percent(at.right + 1)}%"
    style.bottom="{100 - percent(at.bottom + 1)}%"
    ...
  >
    children()
  </div>
}

fn percent(cells: Int) -> Int { cells * 100 / grid_size }
