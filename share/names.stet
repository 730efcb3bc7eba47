// The short texts that people type. A form shows the message that follows each `where`.
import unicode

pub type BusinessName = Text
  where not unicode.trim(it).is_empty() and it.char_count() <= 80,
    "Enter a name of up to 80 characters."

pub type MaterialName = Text
  where not unicode.trim(it).is_empty() and it.char_count() <= 60,
    "Name the material, in up to 60 characters."

pub type Location = Text where it.char_count() <= 60, "Keep the location to 60 characters."

pub type TownName = Text where it.char_count() <= 60, "Keep the town to 60 characters."

// Typed text that's safe to put in a sentence, since it can't change the direction of what follows.
pub type Label = Text where not it.chars.any(c => sets_direction(c))

pub fn label_of(typed: Str) -> Label { unicode.trim(without(typed, c => sets_direction(c))) }

// Unicode's embeddings, overrides and isolates, which last until they're closed.
fn sets_direction(c: Char) -> Bool { c is '\u{202a}'..='\u{202e}' | '\u{2066}'..='\u{2069}' }

// Unicode counts these as letters or symbols, but they're drawn as nothing.
const blank_glyphs = "\u{2800}\u{fffc}\u{13441}\u{13442}\u{1d159}"

// Whether a name has anything in it that can be seen. This isn't in the types above, since a name
// that an earlier release saved has to stay readable.
pub fn is_visible(name: Str) -> Bool {
  name.chars.any(c => {
    not is_blank(c) and not unicode.is_default_ignorable(c) and unicode.mark_category(c) is none
  })
}

fn is_blank(c: Char) -> Bool {
  not unicode.is_printable(c) or c.is_space() or blank_glyphs.chars.any(blank => blank == c)
}

// Two names have the same key if they differ only in case, in the dot on an i, in characters that
// aren't drawn, or in which blanks part their words.
pub fn key_of(name: Str) -> Text {
  drawn = without(name, c => unicode.is_default_ignorable(c))
  words = unicode.split_where(drawn, c => is_blank(c)).filter(word => not word.is_empty())
  with_plain_i(unicode.name_key(words.join(" ")))
}

const dot_above = '\u{307}'

// Turkish pairs İ with i and I with ı, where other languages pair I with i, so all four have to be
// one letter. In Unicode's key, İ is an i with a dot above it.
fn with_plain_i(take key: Text) -> Text {
  if not key.chars.any(c => c == 'ı' or c == dot_above) { return key }
  var plain = "", is_on_i = false
  for c in unicode.nfd(key).replace("ı", "i").chars {
    if unicode.mark_category(c) is none { is_on_i = c == 'i' }
    if not (is_on_i and c == dot_above) { plain.push_char(c) }
  }

  unicode.nfc(plain)
}

fn without(text: Str, is_dropped: fn(Char) -> Bool) -> Text {
  var kept = ""
  for c in text.chars {
    if not is_dropped(c) { kept.push_char(c) }
  }

  kept
}
