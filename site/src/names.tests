// Wherever the page matches names, those that read the same are the same.
import json
import ./airline { Airline, Fleet, Part }
import ./importing { Import }
import ./samples { header, jets, small_airline, valve }

table Word | letters: Str {
  fuel     | "fuel"
  pump     | "pump"
  starter  | "démarreur"
  number   | "12"
}

table Gap  | spacing: Str {
  space    | " "
  doubled  | "  "
  tab      | "\t"
  line     | "\n"
  no_break | "\u{a0}"
  narrow   | "\u{202f}"
  wide     | " \u{3000}"
}

table Unseen  | mark: Str {
  nothing     | ""
  zero_width  | "\u{200b}"
  soft_hyphen | "\u{ad}"
  direction   | "\u{200e}"
  joiner      | "\u{2060}"
}

// A way to write two words, which makes no difference to how they read.
data Spelling { gap: Gap, unseen: [Unseen; 3], is_upper: Bool }

fn Spelling.of(self, words: [Word; 2]) -> Name {
  (first, second) = (words[0].letters, words[1].letters)
  text = "{@unseen[0].mark}{first}{@unseen[1].mark}{@gap.spacing}{second}{@unseen[2].mark}"
  Name(if @is_upper { unicode.upper(text) } else { text })
}

// Two names, which are of the same words about half the time.
data Pair { words: [Word; 2], other_words: [Word; 2]?, spellings: [Spelling; 2] }

fn Pair.first(self) -> Name { @spellings[0].of(@words) }

fn Pair.second(self) -> Name { @spellings[1].of(@other_words else @words) }

fn Pair.reads_the_same(self) -> Bool { (@other_words else @words) == @words }

fn is_refused(entered: Airline) -> Bool {
  entered.check() catch _ { return true }
  false
}

test "a part, a fleet or a weighting is a repeat just when its name reads the same" (pair: Pair) {
  var parts = small_airline(), fleets = small_airline(), weightings = small_airline()
  for name in [pair.first(), pair.second()] {
    parts.put_part(Part { ..valve(), id: airline.unsaved, name })
    fleets.save_fleet(Fleet { name, aircraft: 1, hours: 1 })
    weightings.save_weighting(name)
  }

  expect is_refused(parts) == pair.reads_the_same()
  expect is_refused(fleets) == pair.reads_the_same()
  expect (weightings.weightings.size == 1) == pair.reads_the_same()
}

test "an imported row updates a part just when its name reads the same" (pair: Pair) {
  var current = small_airline()
  current.parts[1].name = pair.first()
  rows = Import.read("{header}\"{pair.second()}\",1,1,1,0,Jets", current).parts
  expect rows[0].id == if pair.reads_the_same() { valve().id } else { airline.unsaved }
}

test "an imported row finds its fleet however that's written" (
  words: [Word; 2],
  spellings: [Spelling; 2],
) {
  var current = small_airline()
  current.fleets[0].name = spellings[0].of(words)
  rows = Import.read("{header}Seal,1,1,1,0,\"{spellings[1].of(words)}\"", current).parts
  expect rows[0].fleets == [jets]
}

fn names_loaded(saved: [Name]) -> List<Name>? {
  var older = Airline {}
  for name in saved {
    older.save_fleet(Fleet { name, aircraft: 1, hours: 1 })
    older.put_part(Part { ..valve(), id: airline.unsaved, name })
  }

  loaded = try Airline.from_json(json.encode(older))
  expect loaded.fleets.map(it => it.name) == loaded.parts.map(it => it.name)
  loaded.parts.map(it => it.name)
}

test "names that an earlier version took for different are numbered, and none is lost" {
  expect names_loaded(["Fuel pump", "Fuel  pump", "Fuel pump (2)", "Seal", "Fuel\u{a0}pump"])
    == some(["Fuel pump", "Fuel  pump (3)", "Fuel pump (2)", "Seal", "Fuel\u{a0}pump (4)"])

  long = "é".repeat(57)
  expect names_loaded([Name("{long} a"), Name("{long}  a")])
    == some([Name("{long} a"), Name("{"é".repeat(56)} (2)")])
}

test "whatever names an earlier version took are still read" (pair: Pair) {
  was_taken = unicode.name_key(pair.first()) != unicode.name_key(pair.second())
  expect (names_loaded([pair.first(), pair.second()]) is not none) == was_taken
}
