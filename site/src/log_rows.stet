// A log's readings as the rows of a table or a spreadsheet.
import csv
import fields
import ../../share/density { Density }
import ../../share/field_log { FieldLog }
import ../../share/reading { Reading, latest }

pub table Status | label: Str {
  counting       | "Counting"
  replaced       | "Replaced"
  stale          | "Stale"
  withdrawn      | "Withdrawn"
}

pub data LogRow {
  key id: Text,
  taken_at: Moment,
  zone: Text,
  density: Density,
  checker: Text,
  note: Text,
  status: Status,
  may_withdraw: Bool,
}

pub LogRow is fields.Fields

// The newest is first.
pub fn rows_of(log: FieldLog, now: Moment) -> List<LogRow> {
  names = Map.of(log.zones, zone => (zone.id, zone.details.name))
  latest_ids = Set.of(log.zones.filter_map(zone => latest(log.readings, zone.id)?.id))
  log.readings.reversed().map(entry => LogRow {
    id: entry.id,
    taken_at: entry.taken_at,
    zone: names.get(entry.zone_id) else panic("a zone that has readings is never removed"),
    density: entry.density,
    checker: entry.checker,
    note: entry.note,
    status: status_of(entry, latest_ids.has(entry.id), now),
    may_withdraw: entry.may_withdraw,
  })
}

fn status_of(entry: Reading, is_latest: Bool, now: Moment) -> Status {
  if entry.withdrawn_at is not none { return :withdrawn }
  if not is_latest { return :replaced }
  if entry.is_recent(now) { :counting } else { :stale }
}

pub fn spreadsheet(rows: [LogRow]) -> Text {
  var sheet = csv.Writer.for_people(',')
  sheet.write_row(["Time (UTC)", "Zone", "Density", "People per m²", "Checker", "Note", "Status"])
  for row in rows {
    LogRow { taken_at, zone, density, checker, note, status, .. } = row
    sheet.write_row([
      "{taken_at}",
      zone,
      density.label,
      density.band_text(),
      checker,
      note,
      status.label,
    ])
  }

  // Excel needs this mark to read the file as UTF-8.
  "\u{feff}{sheet.take_text()}"
}
