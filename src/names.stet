// The names of builds, chapters, scenes, abilities, options and profiles. They go in paths, and
// have one spelling each.

const name_characters = ascii_set("abcdefghijklmnopqrstuvwxyz0123456789._-")

pub type Name = Text
  where is_name(it),
    "must be 1 to 64 of a-z, 0-9, '.', '_' and '-', and begin with a letter or a digit"

fn is_name(text: Str) -> Bool {
  1 <= text.size <= 64
    and (text[0].is_letter() or text[0].is_digit())
    and text.bytes.all(byte => name_characters.has(byte))
}

expect ["1.0-rc_2", "a".repeat(64)].all(text => is_name(text))
expect not ["", "..", "Dock", "a/b", "é", "a".repeat(65)].any(text => is_name(text))
