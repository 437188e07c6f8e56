// Who may see and do what. Reading a row takes a Teammate, and setting up an event takes an Editor.
// Only this module can make either, so no query or mutation can skip the test.
part of state

// A checker or an editor.
pub check Teammate { pub readonly id: Text }

pub check Editor { pub readonly teammate: Teammate }

pub fn Teammate.new(user: User) -> Teammate {
  claim succeeds == (user.role >= 1)
  claim if succeeds { result.id == user.id }

  if user.role < Role.checker.rank() {
    fail calls.forbidden("An editor has to let you in before you can see the log.")
  }

  Teammate { id: user.id }
}

pub fn Editor.new(user: User) -> Editor {
  claim succeeds == (user.role >= 5)

  teammate = Teammate(user)
  if user.role < Role.editor.rank() { fail calls.forbidden("Only an editor can do that.") }
  Editor { teammate }
}

// Every event and its id, newest first.
pub fn State.all_events(self, _: Teammate) -> List<(Text, Event)> {
  @events.all().reversed().to_list()
}
