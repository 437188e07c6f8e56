// Every reading of an event, to search, filter or download.
import browser
import icons { Icon }
import locale
import extra/data_table { DataTable, column }
import ../../src/events
import ./clock { server_clock }
import ./event_layout { EventLayout }
import ./log_entries { StatusBadge, Struck, WithdrawButton }
import ./log_rows { LogRow, rows_of, spreadsheet }

view LogScreen(id: Text) at "/events/{id}/log" in EventLayout {
  live log = await Server.events.one(id)
  live reported = await Server.events.time()
  live clock = server_clock(@reported)
  live rows = rows_of(@log, @log.time(@clock.now))
  live columns = [
    column("zone", "Zone", filter: true),
    column("taken_at", "Time"),
    column("density", "Density"),
    column("checker", "Checker", filter: true),
    column("note", "Note", sortable: false, cell_class: "wrap"),
    column("status", "Status", filter: true),
    data_table.actions_column("Withdraw", width: 140),
  ]
  live table = data_table.table(@rows, row => row.id, @columns)

  if @log.is_closed() {
    <p class="muted">"This log is closed. Withdrawing a reading needs an editor to reopen it."</p>
  }
  <DataTable table={@table} label="Readings" empty="Nobody has recorded a reading yet.">
    view cell(row, field) {
      match field {
        "status" => <StatusBadge status={row.status}/>
        "actions" => <WithdrawButton event_id={id} row={row}/>
        else => <Struck row={row}>{cell_text(row, field)}</Struck>
      }
    }
    view buttons() {
      <button on.click={Files.download(File([spreadsheet(@rows)], "field-log.csv"))}>
        <Icon name={icons.download}/>"Download all"
      </button>
    }
  </DataTable>
}

fn cell_text(row: LogRow, field: Str) -> Text {
  match field {
    "zone" => row.zone
    "taken_at" => locale.date_time(row.taken_at, date_style: :month_and_day)
    "density" => "{row.density.label}, {row.density.band_text()} per m²"
    "checker" => row.checker
    else => row.note
  }
}
