// How the name of a list, a band or a change looks to a reader. Every rule about names goes by
// that, though a name is always printed as it was written.
import unicode

pub type Name = Text where is_name(it), "can't be blank or have control characters"

fn is_name(text: Str) -> Bool {
  not as_seen(text).is_empty() and not text.chars.any(char => char.is_unsafe_to_print())
}

// Two names have the same key if they differ only in capitals, spacing or invisible characters.
pub fn key(name: Str) -> Text { unicode.name_key(as_seen(name)) }

pub fn has_word_and(name: Str) -> Bool { as_seen(name).lower_ascii().words().has("and") }

// Returns a name's words with one space between them, and without characters that print as nothing.
fn as_seen(text: Str) -> Text {
  visible = Text.from_chars(text.char_list().filter(char => not unicode.is_default_ignorable(char)))
  unicode.words(visible).join(" ")
}
