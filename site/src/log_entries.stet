// How readings are shown, in the full log and on the field screen.
import locale
import ./log_rows { LogRow, Status }
import ./withdrawal { ask_and_withdraw, subject_of }

pub view LogEntries(event_id: Text, rows: [LogRow]) {
  if rows.is_empty() { <p class="empty">"Nobody has recorded a reading yet."</p> }
  <ul class="list entries">
    for row in rows {
      <li tabindex="-1">
        <div>
          <Struck row={row}><strong>"{row.zone}: {row.density.label}"</strong></Struck>
          <small>
            "{locale.moment_time(row.taken_at)} · {row.checker}"
            if not row.note.is_blank() { " · {row.note}" }
          </small>
        </div>
        <StatusBadge status={row.status}/>
        <WithdrawButton event_id={event_id} row={row}/>
      </li>
    }
  </ul>
}

// Strikes its children through if the reading has been withdrawn.
pub view Struck(row: LogRow, children: view()) {
  if row.status is :withdrawn { <del>children()</del> } else { children() }
}

pub view StatusBadge(status: Status) {
  <span class="badge" class.primary={status is :counting}>{status.label}</span>
}

pub view WithdrawButton(event_id: Text, row: LogRow) {
  live subject = subject_of(row.zone, row.density)

  action withdraw(id: Text) {
    skip if running

    _ = await ask_and_withdraw(event_id, id, @subject)
  }

  if row.may_withdraw {
    <button aria-label="Withdraw {@subject}" on.click={withdraw(row.id)}>"Withdraw"</button>
  }
}
