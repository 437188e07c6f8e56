// What an editor is told when a colleague's decision has overtaken her press.
pub const overtaken = "A colleague got there first. Check what they did before you try again."
