// Which of a line's names fit the time, the temperature, the power and the door.
import ./units { degree_clues, is_energy, watt_clues }

pub type Measurement = temperature | power | door

const temperature_clues = ["temp"] + degree_clues
const power_clues = ["power", "draw"] + watt_clues

pub fn time_columns(names: [Text]) -> List<Size> {
  date = find_columns(names, ["date"]).first()
  clock = find_columns(names, ["time"]).first()
  [date, if clock == date { none } else { clock }].filter_map(at => at)
}

// A probe may be named for where it is, as "door shelf temp" is, so its name fits nothing else.
pub fn columns_for(names: [Text], measurement: Measurement) -> List<Size> {
  probes = find_columns(names, temperature_clues)
  found = match measurement {
    :temperature => return probes
    :power => find_columns(names, power_clues).filter(at => not is_energy(names[at]))
    :door => find_columns(names, ["door"])
  }

  found.filter(at => not probes.has(at))
}

pub fn mentions_power(name: Str) -> Bool { mentions(name, power_clues) }

// A quick test that rules out most damaged rows. Any three of the four take in the temperature or
// the door, and every unit of energy has a W.
pub fn may_be_heading(line: Str) -> Bool {
  text = line.lower_ascii()
  temperature_clues.any(clue => text.contains(clue)) or text.contains("door") or text.has('w')
}

fn find_columns(names: [Text], clues: [Str]) -> List<Size> {
  var found = List<Size>()
  for at, name in names {
    if mentions(name, clues) and not mentions(name, ["ambient", "room"]) { found.push(at) }
  }

  found
}

fn mentions(name: Str, clues: [Str]) -> Bool {
  // These words only have a clue in them by chance.
  text =
    name.trim().lower_ascii().trim_prefix("indoor").trim_prefix("outdoor").replace("drawer", " ")
  clues.any(clue => text.contains(clue))
}
