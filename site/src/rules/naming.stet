// When a person would take two names for the same one.
import unicode

// A name without its case, its extra spaces or any character that doesn't show.
pub fn as_read(name: Str) -> Text {
  var shown = ""
  for letter in name.chars {
    if not unicode.is_default_ignorable(letter) { shown.push_char(letter) }
  }

  unicode.name_key(unicode.words(shown).join(" "))
}

pub fn read_alike(a: Str, b: Str) -> Bool {
  claim if a == b { result }

  as_read(a) == as_read(b)
}

test "names read alike however they're typed" {
  typed = each(
    "Colis  refusé",
    " Colis refusé\n",
    "Colis\u{a0}refusé",
    "Colis \u{200b} re\u{ad}fusé",
    "COLIS REFUSÉ",
    "Colis refuse\u{301}",
  )
  expect read_alike(typed, "Colis refusé")
}

expect not read_alike(each("Colis refuse", "Colisrefusé", "Colis refusé 2"), "Colis refusé")
