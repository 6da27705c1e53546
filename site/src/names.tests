// Wherever the page matches names, those that read the same are the same.
import unicode
import ./airline { Airline, Fleet, Name, Part }
import ./samples { jets, small_airline, valve }
import ./sheets

table Word | letters: Str {
  fuel     | "fuel"
  pump     | "pump"
  starter  | "démarreur"
  number   | "12"
}

table Gap  | spacing: Str {
  space    | " "
  doubled  | "  "
  tab      | "\t"
  line     | "\n"
  no_break | "\u{a0}"
  narrow   | "\u{202f}"
  wide     | " \u{3000}"
}

table Unseen  | mark: Str {
  nothing     | ""
  zero_width  | "\u{200b}"
  soft_hyphen | "\u{ad}"
  direction   | "\u{200e}"
  joiner      | "\u{2060}"
}

// A way to write two words, which makes no difference to how they read.
data Spelling { gap: Gap, unseen: [Unseen; 3], is_upper: Bool }

fn Spelling.of(self, words: [Word; 2]) -> Name {
  (first, second) = (words[0].letters, words[1].letters)
  text = "{@unseen[0].mark}{first}{@unseen[1].mark}{@gap.spacing}{second}{@unseen[2].mark}"
  Name(if @is_upper { unicode.upper(text) } else { text })
}

// Two names, which are of the same words about half the time.
data Pair { words: [Word; 2], other_words: [Word; 2]?, spellings: [Spelling; 2] }

fn Pair.first(self) -> Name { @spellings[0].of(@words) }

fn Pair.second(self) -> Name { @spellings[1].of(@other_words else @words) }

fn Pair.reads_the_same(self) -> Bool { (@other_words else @words) == @words }

fn is_refused(entered: Airline) -> Bool {
  entered.check() catch _ { return true }
  false
}

test "a part, a fleet or a weighting is a repeat just when its name reads the same" (pair: Pair) {
  var parts = small_airline(), fleets = small_airline(), weightings = small_airline()
  for name in [pair.first(), pair.second()] {
    parts.save_part(Part { ..valve(), id: airline.unsaved, name })
    fleets.save_fleet(Fleet { name, aircraft: 1, hours: 1 })
    weightings.save_weighting(name)
  }

  expect is_refused(parts) == pair.reads_the_same()
  expect is_refused(fleets) == pair.reads_the_same()
  expect (weightings.weightings.size == 1) == pair.reads_the_same()
}

const header = "part,price,failures per 1000 hours,days to repair,owned,fleets\n"

test "an imported row updates a part just when its name reads the same" (pair: Pair) {
  var current = small_airline()
  current.parts[1].name = pair.first()
  rows = sheets.read_parts("{header}\"{pair.second()}\",1,1,1,0,Jets", current)
  expect rows[0].id == if pair.reads_the_same() { valve().id } else { airline.unsaved }
}

test "an imported row finds its fleet however that's written" (
  words: [Word; 2],
  spellings: [Spelling; 2],
) {
  var current = small_airline()
  current.fleets[0].name = spellings[0].of(words)
  rows = sheets.read_parts("{header}Seal,1,1,1,0,\"{spellings[1].of(words)}\"", current)
  expect rows[0].fleets == [jets]
}
