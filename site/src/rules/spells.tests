import ../testing/examine { examine }
import ../testing/sketch { Part, ends, garbled, missing, rows, sketch }

fn spells_of(parts: [Part]) -> List<Spell> {
  examine(sketch(parts)).accounts.map(account => account.spell)
}

fn verdicts(parts: [Part]) -> List<Verdict> { spells_of(parts).map(spell => spell.verdict) }

fn warm(minutes: Int) -> Part { rows(minutes, degrees: "8.0") }

fn open(minutes: Int, degrees: Str = "4.0") -> Part {
  rows(minutes, degrees: degrees, door: "open")
}

test "a spell starts above 6.0, and ends at 5.7" {
  parts =
    ["6.0", "6.1", "5.8", "6.2", "5.7", "6.0", "6.1"].map(degrees => rows(1, degrees: degrees))
  expect ends(spells_of(parts).map(spell => spell.span)) == [(1, 3), (6, 6)]
}

test "a spell after an open door fades if it recovers within 45 minutes" {
  expect verdicts([rows(30), open(2), warm(45), rows(1)]) == [:accounted(:door)]
  expect verdicts([rows(30), open(2), warm(46), rows(1)]) == [:unaccounted(:slow(:door))]
}

test "a cause has to come at most 20 minutes before the spell" {
  expect verdicts([rows(30), open(1), rows(19), warm(5), rows(1)]) == [:accounted(:door)]
  expect verdicts([rows(30), open(1), rows(20), warm(5), rows(1)]) == [:unaccounted(:no_cause)]
}

test "a door that opens once it's already warm explains nothing" {
  expect verdicts([rows(30), warm(1), open(2, "8.0"), warm(5), rows(1)])
    == [:unaccounted(:no_cause)]
}

test "time with the door open doesn't count against recovery, and doesn't restart it" {
  spells = spells_of([rows(30), open(60, "8.0"), warm(30), open(5, "8.0"), warm(30), rows(1)])
  expect spells.map(spell => (spell.verdict, spell.recovery))
    == [(:unaccounted(:slow(:door)), 3600)]
}

test "a door is left open after 60 minutes, and is named for 20 more, even past a bad row" {
  expect verdicts([rows(30), open(60), warm(5), rows(1)]) == [:accounted(:door)]
  expect verdicts([rows(30), open(61), rows(19), warm(5), rows(1)]) == [:door_left_open]
  expect verdicts([rows(30), open(61), rows(20), warm(5), rows(1)]) == [:unaccounted(:no_cause)]
  expect verdicts([open(61), rows(5), garbled(1), warm(5)]) == [:door_left_open]
}

test "unknown time neither starts an opening afresh nor adds to it" {
  expect verdicts([open(480), garbled(1), open(30), warm(5), rows(1)]) == [:door_left_open]
  expect verdicts([open(31), missing(300), open(30), warm(5), rows(1)]) == [:accounted(:door)]
}

test "beside a door left open, another cause needs a prompt recovery that counts that time" {
  expect verdicts([open(61), rows(2), open(2), warm(45), rows(1)]) == [:accounted(:door)]
  expect verdicts([open(61), rows(2), open(2), warm(46), rows(1)]) == [:door_left_open]

  defrost = rows(20, 400, "8.0", "open")
  expect verdicts([open(61), defrost, warm(25), rows(1)]) == [:accounted(:defrost)]
  expect verdicts([open(61), defrost, warm(26), rows(1)]) == [:door_left_open]
}

test "a defrost accounts for a spell, unless its heater sticks on" {
  expect verdicts([rows(30), rows(60, 400, "8.0"), warm(30), rows(1)]) == [:accounted(:defrost)]
  expect verdicts([rows(30), rows(20, 400), warm(50), rows(1)]) == [:unaccounted(:slow(:defrost))]
  expect verdicts([rows(30), rows(61, 400, "8.0"), warm(30), rows(1)])
    == [:heater_stuck_on(:no_cause)]
}

test "unknown time neither starts a stuck heater afresh nor adds to it" {
  hole = each(garbled(1), missing(5), missing(300))
  after = [rows(30, 400), warm(5), rows(1)]
  expect verdicts([rows(30), rows(300, 400), hole][..] + after) == [:heater_stuck_on(:no_cause)]
  expect verdicts([rows(30), rows(32, 400), hole][..] + after) == [:heater_stuck_on(:no_cause)]
  expect verdicts([rows(30), rows(31, 400), hole][..] + after) == [:accounted(:defrost)]
}

test "a part that's too short for a defrost, or comes after the spell, counts toward a stuck heater" {
  spell = [rows(50, 400), rows(5, 400, "8.0"), rows(1, 400)]
  expect verdicts([rows(30), rows(6, 400), garbled(1)][..] + spell + [rows(1)])
    == [:heater_stuck_on(:no_cause)]
  expect verdicts([rows(30)][..] + spell + [garbled(1), rows(6, 400), rows(1)])
    == [:heater_stuck_on(:no_cause)]
}

test "a stuck heater with a bad row in it doesn't excuse a slow recovery from an open door" {
  stuck = [rows(300, 400), garbled(1), rows(1, 400, door: "open"), rows(46, 400, "8.0")]
  expect verdicts(stuck[..] + [rows(1)]) == [:heater_stuck_on(:slow(:door))]
}

test "however many openings it has, a spell fades for at most 2 h 45 min" {
  busy = [rows(30), open(60, "8.0"), warm(1), open(60, "8.0"), warm(1)]
  expect verdicts(busy[..] + [open(43, "8.0"), rows(1)]) == [:accounted(:door)]
  expect verdicts(busy[..] + [open(44, "8.0"), rows(1)]) == [:unaccounted(:too_long)]
}

test "a spell with unknown time before, in or after it never fades" {
  hole = each(missing(2), garbled(1))
  expect verdicts([rows(30), hole, open(2, "8.0"), warm(5), rows(1)]) == [:unaccounted(:uncertain)]
  expect verdicts([rows(30), open(2), warm(5), hole, warm(5), rows(1)])
    == [:unaccounted(:uncertain)]
  expect verdicts([rows(30), open(2), warm(5), hole, rows(1)]) == [:unaccounted(:uncertain)]
}

test "a cause isn't ruled out if unknown time could hide it" {
  expect verdicts([rows(30), missing(5), rows(10), warm(5), rows(1)]) == [:unaccounted(:uncertain)]
}

test "a spell at either end of the log is uncertain, unless it's already too long" {
  expect verdicts([warm(5), rows(30), open(2), warm(5)])
    == [:unaccounted(:uncertain), :unaccounted(:uncertain)]
  expect verdicts([rows(30), open(2), warm(60)]) == [:unaccounted(:slow(:door))]
}

expect verdicts([]).is_empty()
