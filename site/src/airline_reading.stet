// Reading an airline from a save or a backup.
part of airline

// These all have defaults, so a file that lacked them would be taken for an empty airline.
const sections = ["fleets", "parts", "budget", "weights", "weightings", "last_id"]

pub fn Airline.from_json(text: Str) -> Airline? {
  claim if result is some(loaded) { all_differ(loaded.parts.map(it => it.name)) }

  document = json.parse(text) catch _ { return none }
  if not sections.all(name => document.at(name).has_value()) { return none }

  var airline = json.decode_strict<Airline>(text) catch _ { return none }
  for at, name in told_apart(airline.fleets.map(it => it.name)) { airline.fleets[at].name = name }
  for at, name in told_apart(airline.parts.map(it => it.name)) { airline.parts[at].name = name }
  airline.check() catch _ { return none }
  airline
}
