// Tells names apart by what can be seen of them, since a pasted one may hold more than it shows.
import unicode
import ./validity { key_of, single_spaced, visible_in }

// Two names are one holder's just if they have the same key.
internal fn name_key(name: Str) -> Text {
  claim never panics
  claim result == key_of(name)

  chars = name.char_list()
  var kept = List<Char>()
  for at, c in chars {
    invariant kept == single_spaced(visible_in(chars[..at]))

    if unicode.is_default_ignorable(c) { continue }
    if not c.is_space() { kept.push(c) } else if kept.last() != ' ' { kept.push(' ') }
  }

  unicode.name_key(Text.from_chars(kept))
}

internal fn is_blank(name: Str) -> Bool {
  name.chars.all(c => c.is_space() or unicode.is_default_ignorable(c))
}
