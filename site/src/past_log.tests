import ../../share/helpers { log_with, minute, seen }
import ../../share/period { Period }
import ./history { points }

test "after the server's clock is put back, each log adds up to the figure that it's behind" {
  (log, now) = (log_with([seen("lawn", :loose, 0), seen("lawn", :packed, 120)]), minute(5))
  peak = log.peak_in(Period { start: now, end: now + 1us })
  expect log_behind_peak(log, now).finding(now).range == peak?.range
  expect log_behind_chart(log, now, now).finding(now).range == points(log, now).last()?.range
  expect peak?.range.range_text() == "1,000–3,500"
  expect log.current_finding(now).range.range_text() == "0–6,500"
}
