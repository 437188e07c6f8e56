// The sum behind a finding, zone by zone, so that a reader can check it.
import fields
import locale
import extra/data_table { column }
import ../../share/estimate
import ../../share/field_log { FieldLog }
import ../../share/reading { latest }
import ../../share/zone { Zone }

data Line { key id: Text, zone: Text, evidence: Text, area: Int, low: Int, high: Int }

Line is fields.Fields

pub view Workings(log: FieldLog, at: Moment, label: Str = "Workings") {
  live lines = log.zones.map(zone => line_for(zone, log, at))
  live columns = [
    column("zone", "Zone", width: 220, cell_class: "wrap"),
    column("evidence", "Reading", sortable: false, cell_class: "wrap"),
    column("area", "Area, m²", width: 120),
    column("low", "At least", width: 120),
    column("high", "At most", width: 120),
  ]
  live table = data_table.table(@lines, line => line.id, @columns, is_paged: false)

  <data_table.Table table={@table} label={label}>
    view cell(line, field) {
      match field {
        "area" => "{line.area.with_commas()}"
        "low" => "{line.low.with_commas()}"
        "high" => "{line.high.with_commas()}"
        else => "{@table.cell_text(line, field)}"
      }
    }
  </data_table.Table>
  <p>
    <strong>
      "In all, {log.area().with_commas()} m² and {log.finding(at).range.range_text()} people"
    </strong>
  </p>
}

fn line_for(zone: Zone, log: FieldLog, at: Moment) -> Line {
  people = estimate.in_zone(zone, log.readings, at)
  var evidence: Text = "None recent (0–5 per m²)"
  if latest(log.readings, zone.id) is some(entry) and entry.is_recent(at) {
    (band, time) = (entry.density, locale.moment_time(entry.taken_at))
    evidence = "{band.label} ({band.band_text()} per m²), {entry.checker} at {time}"
  }

  Line {
    id: zone.id,
    zone: zone.details.name,
    evidence,
    area: zone.details.area,
    low: people.low,
    high: people.high,
  }
}
