// Tells names apart by what can be seen of them, since a pasted one may hold more than it shows.
pub module

import unicode
import ./round { Name }

// Two names are one holder's just if they have the same key.
internal fn matching_key(name: Str) -> Text {
  claim never panics
  claim result == key_of(name)

  chars = name.char_list()
  var kept = List<Char>()
  for at, c in chars {
    invariant kept == single_spaced(visible_in(chars[..at]))

    if unicode.is_default_ignorable(c) { continue }
    if not c.is_space() { kept.push(c) } else if kept.last() != ' ' { kept.push(' ') }
  }

  unicode.name_key(Text.from_chars(kept))
}

internal fn is_blank(name: Str) -> Bool {
  name.chars.all(c => c.is_space() or unicode.is_default_ignorable(c))
}

// The rest are the terms that the claims use. They never run, and never call the code above.

pub spec fn is_same_name(a: Name, b: Name) -> Bool { key_of(a) == key_of(b) }

pub spec fn are_distinct(names: [Name]) -> Bool {
  every later in 0..names.size {
    every earlier in 0..later { not is_same_name(names[earlier], names[later]) }
  }
}

// Invisible characters are dropped first, so one that stands between two spaces leaves a single run
// of them.
pub spec fn key_of(name: Str) -> Text {
  opaque

  unicode.name_key(Text.from_chars(single_spaced(visible_in(name.char_list()))))
}

pub spec fn visible_in(chars: [Char]) -> [Char] {
  chars.filter(c => not unicode.is_default_ignorable(c))
}

// Each run of white space becomes one space.
pub spec fn single_spaced(chars: [Char]) -> [Char] {
  claim result.size <= chars.size

  last = chars.last() else return []
  earlier = single_spaced(chars[..chars.size - 1])
  if not last.is_space() { return earlier + [last] }
  if earlier.last() == ' ' { earlier } else { earlier + [' '] }
}
