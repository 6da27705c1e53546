// When two names are the same one.
import unicode
import ./airline { Name, max_name_length }

// Capitals, spacing and characters that can't be seen don't make a different name.
pub fn name_key(name: Str) -> Text {
  var seen = ""
  for letter in name.chars {
    if not unicode.is_default_ignorable(letter) { seen.push_char(letter) }
  }

  unicode.name_key(unicode.words(seen).join(" "))
}

pub fn is_same_name(a: Str, b: Str) -> Bool { name_key(a) == name_key(b) }

pub spec fn all_differ(names: [Text]) -> Bool {
  every later in 0..names.size {
    every earlier in 0..later { name_key(names[earlier]) != name_key(names[later]) }
  }
}

pub fn repeated_name(names: [Text]) -> Text? {
  claim (result is none) == all_differ(names)

  var first_spellings = Map<Text, Text>()
  for at, name in names {
    invariant every key, _ in first_spellings { names[..at].any(it => name_key(it) == key) }

    key = name_key(name)
    if first_spellings.get(key) is some(first) { return first }
    first_spellings[key] = name
  }

  none
}

// What an earlier version saved may have names that differ only in what can't be seen. The later
// ones get a number, so that the airline can still be read and the buyer can tell them apart.
pub fn told_apart(names: [Name]) -> List<Name> {
  keys = Set.of(names.map(name => name_key(name)))
  var first_spellings = Map<Text, Text>(), number = 1, told = List<Name>()
  for name in names {
    spelling = unicode.name_key(name)
    if first_spellings.get_or_insert(name_key(name), spelling) == spelling {
      told.push(name)
      continue
    }

    number += 1
    while keys.has(name_key(numbered(name, number))) { number += 1 }
    told.push(numbered(name, number))
  }

  told
}

fn numbered(name: Name, number: Int) -> Name {
  ending = " ({number})"
  var start = ""
  for letter in name.chars {
    if start.char_count() + ending.size < max_name_length { start.push_char(letter) }
  }

  Name(start + ending)
}
