// The order that names are listed in.
import unicode

// Each range's first and last code point.
const diacritics: List<Int> = unicode.property_ranges("Diacritic") else panic("Unicode has it")

// What lists are sorted by. It ignores case, and puts an accented letter just after its plain one.
pub fn alphabetical(name: Str) -> Text {
  var marked = "", previous = ' '
  for c in unicode.nfd(name).chars {
    // Most alphabets come after the accents in Unicode, but none comes after this.
    if is_accent(c, on: previous) { marked.push_char('\u{10ffff}') }
    marked.push_char(c)
    previous = c
  }

  unicode.nfd(unicode.name_key(marked))
}

// Not every mark is one. The vowel signs of Thai or Hindi are already in their alphabet's order.
fn is_accent(c: Char, on: Char) -> Bool {
  unicode.category(c) is :nonspacing_mark | :spacing_mark
    and (diacritics.chunks(2).any(range => range[0] <= Int(c) <= range[1])
      or unicode.compose_chars(on, c) is not none)
}
