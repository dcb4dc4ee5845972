// The names of walls, panels, scenes and windows. They're safe in a path, a log and a caller's id.

pub type Name = Text where is_name(it), "must be 1 to 64 of a-z, 0-9, - and _"

fn is_name(text: Str) -> Bool {
  1 <= text.size <= 64 and text.bytes.all(byte => byte is 'a'..='z' | '0'..='9' | '-' | '_')
}

expect is_name("ops-room_2")
expect not is_name("") and not is_name("a/b") and not is_name("Ops") and not is_name("a".repeat(65))
