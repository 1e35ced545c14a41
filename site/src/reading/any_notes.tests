// Logs of many shapes, each read with and without titles, or comments that aren't headings.
import ../testing/outcome { Mark, Outcome, outcome_of }
import ./lines { Content }

// Spaces would also part the words of a note.
type Punctuation = Mark where it != :spaces

// Each measurement could be read as any other, so only the heading tells them apart.
table Shape   | heading: Str                     | row: Str {
  bare        | ""                               | "T,1,0,0"
  usual       | "time,temp_f,power,door"         | "T,1,0,0"
  power_first | "time,power,temp,door"           | "T,0,1,0"
  commented   | "# time,power,temp_f,door"       | "T,0,1,0"
  numbered    | "no,time,temp,temp 2,power,door" | "7,T,1,2,0,0"
  three_names | "time,temp,power,switch"         | "T,1,0,0"
  misplaced   | "time,load,temp,door"            | "T,0,1,0"
  with_energy | "# time,temp,kWh,door"           | "T,1,0,0"
  fault_codes | "time,temp,power,door"           | "T,-127,0,0"
}

table Length | rows: Int {
  few        | 3
  many       | 125
}

type Word = time | temp | power | door | kwh

// Why a comment is no heading.
type Flaw = wordy | too_few | too_many | timeless | struck_out_row

table Repeats | count: Int {
  once        | 1
  often       | 130
}

type Place = top | below_first_line | anywhere(u8)

data Note { ranks: [u8; 5], flaw: Flaw, place: Place, repeats: Repeats }

fn Note.write(self, row: Str) -> Text {
  words = Word.all.sorted_by(word => @ranks[Int(word)]).map(word => Text(word.name))
  cells = match @flaw {
    :wordy => words[..3] + ["{words[3]} was just fine"]
    :too_few => words[..2].map(word => "{word} and {words[2]}")
    :too_many => words + ["all fine", "left"]
    :timeless => words.filter(word => word != "time")
    :struck_out_row => return "# {row.replace("T", "13/01/2027 9:00")}"
  }

  "# {cells.join(",")}"
}

fn Shape.rows(self, count: Int, from: Int = 0) -> List<Text> {
  List.filled_by(count, at => {
    minute = from + at
    @row.replace("T", "01/04/2027 {minute / 60}:{(minute % 60).zero_pad(2)}")
  })
}

test "a comment that isn't a heading changes nothing but row numbers, wherever it is" (
  parts: [(Shape, Length); 2],
  notes: [Note; 3],
  mark: Punctuation,
) {
  var lines = List<Text>()
  for (shape, length) in parts {
    lines += [Text(shape.heading)] + shape.rows(length.rows, from: lines.size)
  }

  var expected = outcome_of(lines.join("\n"), mark)
  for note in notes {
    at = match note.place {
      :top => 0
      :below_first_line => 1
      :anywhere(share) => lines.size * share / 255
    }

    for _ in 0..note.repeats.count {
      lines.insert(at, note.write(parts[0].0.row))
      expected.contents.insert(at, :note)
    }
  }

  expect outcome_of(lines.join("\n"), mark) == expected
}

table Stray | line: Str {
  blank     | ""
  error     | "ERR"
  note      | "# moved it, door shut, all fine"
  cut_short | "0:00,0,1"
  too_long  | "0:00,0,1,0,HIGH"
}

test "a stray line doesn't decide whether a comment has as many cells as its rows" (
  stray: Stray,
  is_later: Bool,
  mark: Punctuation,
) {
  above: List<Text> = if is_later { [Text(Shape.usual.heading)] + Shape.usual.rows(9) } else { [] }
  below = [Text(stray.line)] + Shape.commented.rows(3, from: 9)

  last =
    outcome_of((above + ["# time of day,power,temp,door"] + below).join("\n"), mark).contents.last()
  expect if is_later {
    last == :unreadable(:reordered)
  } else {
    last is some(:row(row)) and row.temperature == 10
  }

  for note in ["# time,door,temp", "# time,door,temp,power,bye"] {
    expect outcome_of((above + [Text(note)] + below).join("\n"), mark)
      == outcome_of((above + ["# ok"] + below).join("\n"), mark)
  }
}

// A title may be any of the headings, or have their words in any order.
type Title = heading(Shape) | words(ranks: [u8; 5], Flaw?)

fn Title.write(self) -> Text {
  match self {
    :heading(shape) => shape.heading
    :words(ranks, flaw) => Note {
      ranks,
      flaw: flaw else :wordy,
      place: :top,
      repeats: :once,
    }.write("Logger 7").trim_prefix("# ")
  }
}

test "whatever its titles say, a log is read by the heading below them that names all four" (
  titles: [Title; 3],
  settings: Repeats,
  mark: Punctuation,
) {
  set_time_limit(120s)
  shape = each(Shape.usual, :power_first, :numbered, :fault_codes)
  var above = titles.map(title => title.write())
  for _ in 0..settings.count { above.insert(1, "Alarm,off") }
  lines = [Text(shape.heading)] + shape.rows(3)

  (plain, titled) =
    (outcome_of(lines.join("\n"), mark), outcome_of((above + lines).join("\n"), mark))
  if shape == :fault_codes {
    // The log is refused, so only the reason is ever seen.
    expect titled.lack == plain.lack and titled.contents.last() == plain.contents.last()
  } else {
    expect titled
      == Outcome { ..plain, contents: List.filled(above.size, Content.note) + plain.contents }
  }
}
