// The only ways to change State's private tables.
part of state

pub fn State.add_event(edit self, _: Editor, id: Str, details: EventDetails) {
  @events.insert(id, Event { details })
}

pub fn State.set_details(edit self, editor: Editor, id: Str, details: EventDetails) {
  @events.put(id, Event { ..@event_to_set_up(editor, id), details })
}

pub fn State.set_stage(edit self, editor: Editor, id: Str, stage: Stage) {
  @events.put(id, Event { ..@event(editor.teammate, id), stage })
}

pub fn State.put_zone(edit self, editor: Editor, event_id: Str, id: Str, saved: Zone) {
  _ = @event_to_set_up(editor, event_id)
  @zones.put((event_id, id), saved)
}

pub fn State.remove_zone(edit self, editor: Editor, event_id: Str, id: Str) {
  _ = @event_to_set_up(editor, event_id)
  @zones.remove((event_id, id))
}
