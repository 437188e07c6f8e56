// An invented rally, for a team to practice on. Its readings are in the name of the editor who
// loads it, since nobody may record one for someone else.
import server/backend { Tx, User }
import ../share/density { Density }
import ../share/event { EventDetails, Name }
import ../share/plot { Plot }
import ../share/zone { Area, Remark, ZoneDetails }
import ./state { Editor, Reading, State, Zone }

const rally = EventDetails {
  title: "Save the Night Trams (practice)",
  place: "Harbor Square, Port Alder",
  claimant: "the Riders' Alliance",
  claimed: 20_000,
}

// The claim starts out plausible. If the South Lawn turns out loose or thinner, it no longer is.
table Part | title: Name   | area: Area | landmarks: Remark                    | density: Density? {
  steps    | "Hall Steps"  | 400        | "Behind the stage, up to the doors"  | :packed
  stage    | "Stage Front" | 900        | "From the barrier to the sound desk" | :tight
  fountain | "Fountain"    | 1_300      | "The paving around the basin"        | :dense
  arcade   | "West Arcade" | 600        | "Under and along the arches"         | :loose
  market   | "Market Side" | 1_000      | "Between the stalls and the lamps"   | :loose
  lawn     | "South Lawn"  | 1_800      | "The grass, down to the quay"        | none
  tram     | "Tram Stop"   | 700        | "Both platforms and the tracks"      | none
}

table plot_of(part: Part) -> Plot {
  :steps    => Plot { left: 2, top: 0, right: 6, bottom: 1 }
  :stage    => Plot { left: 2, top: 2, right: 6, bottom: 3 }
  :fountain => Plot { left: 2, top: 4, right: 6, bottom: 6 }
  :arcade   => Plot { left: 0, top: 1, right: 1, bottom: 6 }
  :market   => Plot { left: 7, top: 1, right: 9, bottom: 5 }
  :lawn     => Plot { left: 0, top: 7, right: 6, bottom: 9 }
  :tram     => Plot { left: 7, top: 6, right: 9, bottom: 8 }
}

export mutation load(user: User, edit db: State, edit tx: Tx) -> Text {
  (editor, event_id) = (Editor(user), tx.new_id())
  db.add_event(editor, event_id, rally)
  db.set_stage(editor, event_id, :open)
  for part in Part.all {
    invariant db.has_new_zones_apart(old db)
    invariant db.has_new_readings_last(old db)
    invariant db.has_only_revised(old db, event_id)
    invariant db.saved_event(event_id)?.stage is some(:open)
    invariant db.saved_event(event_id)?.period is none
    invariant every id: Text {
      id == event_id or db.saved_event(id) == (old db).saved_event(id)
    }

    zone_id = tx.new_id()
    details = ZoneDetails { name: part.title, area: part.area, landmarks: part.landmarks }
    db.put_zone(editor, event_id, zone_id, Zone { details, plot: plot_of(part) })

    density = part.density else continue
    reading = Reading { zone_id, density, note: "Invented", checker_id: user.id, taken_at: tx.now }
    db.add_reading(editor.teammate, event_id, tx.new_id(), reading)
  }

  db.end_pause(editor, event_id)
  event_id
}
