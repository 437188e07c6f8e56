import ./finding { Reason }
import ./helpers { log_with, minute, seen, square }

// The outcomes of the peak and of the report's finding for minute 20, on a page that last heard at
// minute 10.
fn outcomes(log: FieldLog, period_end: Int) -> (Outcome, Outcome) {
  period = Period { start: minute(5), end: minute(period_end) }
  peak = Peak(log.zones, log.readings, period)
  time = LogTime { now: minute(20), heard: minute(10) }
  (
    FieldLog { ..log, period }.peak_finding(peak, time).outcome,
    log.reported_finding(time.now, time.heard).outcome,
  )
}

test "of several reasons for having no verdict, the first that applies is given" {
  (is_paused, stage, has_zones, period_end, for_peak, for_minute) = each(
    (true, Stage.open, false, 30, Reason.paused, Reason.paused),
    (true, Stage.open, true, 15, Reason.paused, Reason.paused),
    (false, Stage.setting_up, true, 30, Reason.setting_up, Reason.setting_up),
    (false, Stage.open, false, 15, Reason.setting_up, Reason.setting_up),
    (false, Stage.open, true, 30, Reason.period_not_over, Reason.waiting_for_server),
    (false, Stage.open, true, 15, Reason.waiting_for_server, Reason.waiting_for_server),
  )
  zones: List<Zone> = if has_zones { square } else { [] }
  log = FieldLog {
    ..log_with([seen("lawn", :loose, 0)]),
    stage,
    zoning: Zoning { is_paused },
    zones,
  }

  expect outcomes(log, period_end) == (:withheld(for_peak), :withheld(for_minute))
}
