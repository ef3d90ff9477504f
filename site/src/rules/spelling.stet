// Text counts as what a reader sees of it. What's pasted often has odd spaces, or characters that
// don't show.
import unicode

pub fn visible(text: Str) -> Text {
  unicode.split_where(text, unicode.is_default_ignorable).join("")
}

pub fn is_filled_in(text: Str) -> Bool { not unicode.trim(visible(text)).is_empty() }

// A name keeps its invisible characters, since some scripts need them to join their letters
// rightly.
pub fn tidy(name: Str) -> Text {
  unicode.words(name).filter(word => is_filled_in(word)).join(" ")
}

// Names are the same if they differ only in capitals, the width of a gap or what can't be seen.
pub fn name_key(name: Str) -> Text { unicode.name_key(unicode.words(visible(name)).join(" ")) }
