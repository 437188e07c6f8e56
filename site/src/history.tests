import ../../share/estimate { minute, seen, square, withdrawn }
import ../../share/event { EventDetails }

fn log_with(readings: [Reading]) -> FieldLog {
  details = EventDetails { title: "Rally", place: "Square", claimant: "Union", claimed: 5_000 }
  FieldLog { id: "rally", details, stage: :open, zones: square, readings, trips: [] }
}

test "each minute counts the readings that had been taken by then, and still stand" {
  log = log_with([
    seen("lawn", :dense, 0), withdrawn(seen("lawn", :packed, 1)), seen("lawn", :loose, 2),
  ])
  expect points(log, minute(3)).map(point => point.range.range_text())
    == ["2,000–4,500", "2,000–4,500", "1,000–3,500", "1,000–3,500"]
}

test "however long a log is, it has at most 181 points, in order, from end to end" {
  length = each(0, 160, 161, 1_440, 500_000)
  log = log_with([seen("lawn", :dense, 0), seen("lawn", :loose, length)])
  times = points(log, minute(length + 60)).map(point => point.at)
  expect times.size <= 181 and times == times.sorted()
  expect times.first() == minute(0) and times.last() == minute(length + 20)
}
