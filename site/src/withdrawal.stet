// The page's only way to withdraw a reading.
import widgets/dialog
import ../../share/density { Density }
import ../../src/readings

pub fn subject_of(zone: Str, density: Density) -> Text { "your {density.label} reading of {zone}" }

// Returns false if the checker says no.
pub fn ask_and_withdraw(event_id: Text, id: Text, subject: Text) -> Bool {
  detail = "It stops counting for good, and stays in the log, struck through."
  is_sure = await dialog.confirm("Withdraw {subject}?", detail: detail, accept: "Withdraw it")
  if is_sure { await Server.readings.withdraw(event_id, id) }
  is_sure
}
