import ../testing/examine { examine }
import ../testing/sketch { Part, ends, garbled, missing, rows, sketch }
import ../testing/usual_log { cycles }
import ./limits { Amount }

fn cycling_in(text: Str, fewest: Int = 5) -> List<(Int, Int)> {
  ends(examine(text, moved: [(:fewest_bursts, Amount.units(10 * fewest))]).activity.short_cycling)
}

// Each burst is 2 minutes long, and has a rest of 3 after it.
fn bursts(count: Int) -> List<Part> {
  List.filled_by(2 * count, at => if at % 2 == 0 { rows(2, 110) } else { rows(3) })
}

test "a burst beside unknown time isn't counted, but five others are" {
  hole = each([rows(3), missing(5)], [rows(3), garbled(1)])
  expect cycling_in(sketch(hole[..] + bursts(5))).is_empty()
  expect cycling_in(sketch(hole[..] + bursts(6))) == [(8, 29)]
}

test "nor is a burst at either end of the log" {
  expect cycling_in(sketch(bursts(5) + [rows(2, 110)])).is_empty()
}

test "ordinary cycles aren't short just because the clock stands still" {
  stopped = [Part.apart(0)] + cycles(6)
  expect cycling_in(sketch([rows(20)] + stopped + [missing(1), rows(1)])).is_empty()
}

// What a turn of the compressor is like, where it isn't a plain burst and a short rest.
type Twist = longest | long_burst | long_rest | spike | cut | brief_zero | bad_row | late_silence
type Turn = plain | brief | twisted(Twist)

fn parts_of(turn: Turn) -> List<Part> {
  match turn {
    :plain => [rows(4, 110), rows(3)]
    :brief => [rows(1, 110), rows(1)]
    :twisted(:longest) => [rows(5, 400), rows(10)]
    :twisted(:long_burst) => [rows(6, 110), rows(3)]
    :twisted(:long_rest) => [rows(2, 110), rows(11)]
    :twisted(:spike) => [rows(1, 700), rows(3)]
    :twisted(:cut) => [rows(2, 110), rows(10, 0)]
    :twisted(:brief_zero) => [rows(2, 110), rows(9, 0), rows(1)]
    :twisted(:bad_row) => [rows(2, 110), rows(2), garbled(1), rows(2)]
    :twisted(:late_silence) => [rows(2, 110), missing(3), rows(2)]
  }
}

fn readings_in(parts: [Part]) -> Int {
  parts.sum(part => if part is :timed(count, _) and part != garbled(count) { count } else { 0 })
}

type Fewest = Int where 2 <= it <= 5

// The model goes by what each turn was made to be, and not by the rows.
test "short cycling is found just where enough bursts come in a row" (
  turns: List<Turn>,
  fewest: Fewest,
) {
  var parts: List<Part> = [rows(12)], at = 12
  var expected = List<(Int, Int)>(), chain = List<(Int, Int)>()
  for turn in turns + [Turn.twisted(:spike)] {
    added = parts_of(turn)
    is_a_burst = turn is not :twisted(:long_burst | :spike | :late_silence)
    if is_a_burst { chain.push((at, at + readings_in(added[..1]) - 1)) }
    if not is_a_burst or turn is :twisted(:long_rest | :cut | :bad_row) {
      if chain.size >= fewest { expected.push((chain[0].0, chain[chain.size - 1].1)) }
      chain.clear()
    }

    at += readings_in(added)
    parts += added
  }

  expect cycling_in(sketch(parts), fewest: fewest) == expected
}
