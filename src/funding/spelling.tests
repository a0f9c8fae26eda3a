import unicode
import ./allocation { allocate }
import ./model
import ./round { Investor, Member, Name }
import ./samples { holder, newcomer, round_of, safe }

fn is_refused(investors: List<Investor>, converting: List<Name> = []) -> Bool {
  _ = allocate(round_of(investors, convertibles: converting.map(name => safe(name, 1)))) catch _ {
    return true
  }

  false
}

// Tries each place where names are compared.
fn expect_one_holder(a: Name, b: Name, is_one: Bool) {
  names: List<Name> = [a, b]
  expect is_refused(names.map(name => newcomer(name, 1, minimum: 0))) == is_one

  members = names.map(name => Member { name, commitment: 1 })
  expect is_refused([Investor { ..newcomer("Club", 0, minimum: 0), request: :members(members) }])
    == is_one
  expect is_refused([holder(a, 1, shares: 0, right: :pro_rata)], converting: [b]) == not is_one

  ada = holder(a, 900, shares: 400, right: :pro_rata)
  outcome = allocate(round_of([ada], convertibles: [safe(b, 1000)]))
  expect outcome.allocations[0].by_pass.pro_rata == if is_one { 280 } else { 80 }

  listed: List<Name> = if is_one { [a] } else { [a, b] }
  expect outcome.ownership.map(owner => owner.name) == listed
  converting = round_of([], convertibles: names.map(name => safe(name, 1)))
  expect allocate(converting).ownership.map(owner => owner.name) == listed
}

test "every invisible character is ignored, and every kind of white space is a space" {
  for code in 0..=0x10ffff {
    c = Char.of(u32(code)) else continue
    is_unseen = unicode.is_default_ignorable(c) or c.is_space()
    expect (Name.of("{c}") is none) == is_unseen
    if not is_unseen { continue }

    expect Name.of("{c} {c}") is none
    expect_one_holder("Acme Fund", "{c}Acme {c} Fund{c}", is_one: true)
    expect_one_holder("Acme Fund", "Acme{c}Fund", is_one: c.is_space())
    expect_one_holder("Ren\u{e9}", "Rene{c}\u{301}", is_one: not c.is_space())
  }
}

// The pieces of a name. There are few, so that two drawn names are often the same.
table Piece   | text: Str {
  letter      | "e"
  capital     | "E"
  accent      | "\u{301}"
  accented    | "\u{e9}"
  cyrillic    | "\u{435}"
  space       | " "
  no_break    | "\u{a0}"
  tab         | "\t"
  soft_hyphen | "\u{ad}"
  zero_width  | "\u{200b}"
}

fn name_from(pieces: [Piece]) -> Name? { Name.of(pieces.map(piece => piece.text).join("")) }

test "names that count as the same are one holder everywhere, and others are two" (
  start: List<Piece>,
  ours: [Piece; 2],
  theirs: [Piece; 2],
  end: List<Piece>,
) {
  a = name_from(start + ours + end) else return
  b = name_from(start + theirs + end) else return
  expect_one_holder(a, b, is_one: model.is_same(a, b))
}

test "a name is blank just if it has no word that can be seen" (pieces: List<Piece>, text: Text) {
  for name in [pieces.map(piece => piece.text).join(""), text] {
    expect (Name.of(name) is none) == model.words_of(name).is_empty()
  }
}
