// Times in words, by the device's time zone.
import locale
import ../../share/period { Period }

data Local { time: Text, offset: Text, date: Text }

// A device that doesn't know its offset gets UTC's time.
fn Local.new(at: Moment) -> Local {
  (zone, offset) = if locale.utc_offset(at) is some(known) { ("", known) } else { ("UTC", 0s) }
  Local {
    time: locale.moment_time(at, zone: zone),
    offset: offset_text(offset),
    date: locale.moment_date(at, zone: zone),
  }
}

// As in "4:02 AM (UTC-5) on Mar 1, 2027".
pub fn time_text(at: Moment) -> Text {
  Local { time, offset, date } = Local(at)
  "{time} ({offset}) on {date}"
}

// As in "9:05 AM to 9:15 AM on Mar 1, 2027". If the clocks change in the period, its times would
// mislead without their offsets.
pub fn period_text(period: Period, with_offset: Bool = false) -> Text {
  (start, end) = (Local(period.start), Local(period.end))
  is_named = with_offset or start.offset != end.offset
  from = if is_named { time_text(period.start) } else { "{start.time} on {start.date}" }
  to = if is_named { time_text(period.end) } else { "{end.time} on {end.date}" }
  if start.offset == end.offset and start.date == end.date {
    "{start.time} to {to}"
  } else {
    "{from} to {to}"
  }
}

// A time in the period, with its date and offset if it could otherwise be taken for another.
pub fn time_within(period: Period, at: Moment) -> Text {
  (start, end, local) = (Local(period.start), Local(period.end), Local(at))
  if start.offset != end.offset { return time_text(at) }
  if start.date == end.date { local.time } else { "{local.time} on {local.date}" }
}

fn offset_text(offset: Duration) -> Text {
  minutes = (offset / 1m).abs()
  if minutes == 0 { return "UTC" }
  hours: Text = "UTC{if offset < 0s { "-" } else { "+" }}{minutes / 60}"
  if minutes % 60 == 0 { hours } else { "{hours}:{(minutes % 60).zero_pad(2)}" }
}

expect [0s, 14h, -10h, 345m, -210m, -30m, 65m].map(offset_text)
  == ["UTC", "UTC+14", "UTC-10", "UTC+5:45", "UTC-3:30", "UTC-0:30", "UTC+1:05"]
