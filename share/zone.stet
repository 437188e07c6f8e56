// A named part of an event's place, whose area is known.
import ./event { Name }
import ./plot { Plot }

// In square meters.
pub type Area = Int where 1 <= it <= 10_000_000, "Enter whole square meters, from 1 to 10,000,000."

pub type Remark = Text where it.char_count() <= 200, "Keep this to 200 characters."

// `landmarks` tells a checker where the zone begins and ends.
pub data ZoneDetails { name: Name, area: Area, landmarks: Remark = "" }

pub data Zone { key id: Text, details: ZoneDetails, plot: Plot? = none }

// As in "1,200 m² · By the fountain".
pub fn Zone.description(self) -> Text {
  area: Text = "{@details.area.with_commas()} m²"
  if @details.landmarks.is_blank() { area } else { "{area} · {@details.landmarks}" }
}
