fn every_letter() -> List<Char> {
  var letters = List<Char>()
  for code in 0..=0x10ffff {
    if Char.of(u32(code)) is some(c) and unicode.is_letter(c) { letters.push(c) }
  }

  letters
}

// Returns none unless Unicode splits the letter into a plain one and marks.
fn plain_of(letter: Char) -> Char? {
  [plain, mark, ..] = unicode.nfd("{letter}").char_list() else return none
  if unicode.is_letter(plain) and not unicode.is_letter(mark) { plain } else { none }
}

test "in every alphabet, an accented letter comes just after all that begins with its plain one" {
  letters = every_letter()
  var last_letters = Map<unicode.Script, Char>()
  for letter in letters { last_letters[unicode.script(letter)] = letter }

  for letter in letters {
    plain = unicode.fold_char(plain_of(letter) else continue)
    last = last_letters.get(unicode.script(plain)) else panic("it has at least this one")
    next = Char.of(u32(Int(plain) + 1)) else panic("a letter isn't the last character")
    expect alphabetical("{plain}{last}") < alphabetical("{letter}")
    expect alphabetical("{letter}{last}") < "{next}"
    expect alphabetical("{letter}") == alphabetical(unicode.nfd("{letter}"))
  }
}

test "a letter that doesn't split is sorted as itself, but for its case" {
  for letter in every_letter() {
    if plain_of(letter) is none {
      expect alphabetical("{letter}") == unicode.nfd(unicode.name_key("{letter}"))
    }
  }
}

test "a vowel sign isn't an accent" {
  for (earlier, later) in [("กัน", "กาล"), ("कंस", "कमल"), ("कमल", "काल")] {
    expect alphabetical(earlier) < alphabetical(later)
  }
}
