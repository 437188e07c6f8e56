// The stretch of time that an attendance claim is about.

// It includes its start, but not its end.
pub data Period { start: Moment, end: Moment }
  where start < end, "The end has to be after the start."

pub fn Period.has(self, at: Moment) -> Bool { @start <= at < @end }
