// The only ways to change State's private tables.
part of state

pub fn State.add_event(edit self, _: Editor, id: Str, details: EventDetails) {
  @events.insert(id, Event { details })
}
