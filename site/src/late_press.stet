// Tells an editor why a press that the network held up did nothing.
import calls { CallError }
import ../../share/overtaken { overtaken }

// A page that had no signal when its press was refused only learns that it wasn't saved, and would
// say to try again. So this asks the server whether a colleague has changed the same thing.
pub fn send_press(send: fn() fails CallError, has_changed: fn() -> Bool fails CallError) {
  await send() catch error {
    was_overtaken = error.kind is :unreachable and (await has_changed() catch _ { false })
    fail if was_overtaken { calls.invalid(overtaken) } else { error }
  }
}
