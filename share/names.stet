// The short texts that people type. A form shows the message that follows each `where`.
import unicode

pub type BusinessName = Text
  where not unicode.trim(it).is_empty() and it.char_count() <= 80,
    "Enter a name of up to 80 characters."

pub type MaterialName = Text
  where not unicode.trim(it).is_empty() and it.char_count() <= 60,
    "Name the material, in up to 60 characters."

pub type Location = Text where it.char_count() <= 60, "Keep the location to 60 characters."
