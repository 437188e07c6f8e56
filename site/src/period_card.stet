// Where an editor sets the period that the claim is about.
import calls
import ../../share/field_log { FieldLog }
import ../../share/period { Period }
import ../../src/events
import ./layout { Field }
import ./peak_so_far { no_peak_reason }
import ./times { period_text }

pub view PeriodCard(log: FieldLog) {
  live decision = calls.deciding_on(log.period_revision)

  fn save(period: Period) {
    await Server.events.set_period(log.id, @decision.seen, period)
  }

  <div class="card stack period">
    <h2>"The period"</h2>
    if log.period is some(period) {
      <p>"The claim is about the crowd's peak from {period_text(period)}."</p>
      match log.peak_period() {
        none => <p>{no_peak_reason(log)}</p>
        some(kept) if kept != period => <p>"Closing the log cut that to {period_text(kept)}."</p>
        else => {}
      }
    } else {
      <p>"There's no period. With one, the claim is judged against the crowd's peak in it."</p>
    }
    if not log.is_closed() {
      // allow(unchecked-edit): the revision stops her at a colleague's change, even an undone one.
      <form
        on.submit={
          await save(form)
          form.reset()
        }
      >
        <div class="columns">
          <Field
            label="Start"
            name="start"
            type="datetime-local"
            value={log.period?.start}
            required
          />
          <Field label="End" name="end" type="datetime-local" value={log.period?.end} required/>
        </div>
        <footer>
          if log.period is not none {
            <button
              type="button"
              on.click={
                await Server.events.set_period(log.id, @decision.seen, none)
                form.reset()
              }
            >
              "Clear the period"
            </button>
          }
          <button>"Save the period"</button>
        </footer>
      </form>
    }
  </div>
}
