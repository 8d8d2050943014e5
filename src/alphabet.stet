// The order that names are listed in.
import unicode

// What lists are sorted by. It ignores case, and keeps an accented letter beside its plain one.
pub fn alphabetical(name: Str) -> Text { unicode.nfd(unicode.name_key(name)) }
