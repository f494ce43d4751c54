// The terms in which a resort is described.

const max_name_size = 64

// A name is sent to other people as one word of a line, so it mustn't be able to pass for more.
pub type Name = Text
  where 1 <= it.size <= max_name_size
    and it.chars.all(c => not c.is_space() and not c.is_unsafe_to_print())

expect Name.of("Méribel") is not none
expect Name.of(each("", "two words", "bell\u{7}", "x".repeat(65))) is none
