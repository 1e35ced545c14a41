// Three made-up logs, written by a small model of a fridge and the household that uses it.
import random
import time

pub table Sample | label: Str    | complaint: Str {
  healthy        | "Healthy"     | "It felt warm after we put the shopping away."
  start_relay    | "Won't start" | "Some mornings the milk is warm, but it's fine by lunch."
  defrost_heater | "Icing up"    | "It gets worse all week. Unplugging it for a day helps."
}

// The model's times are in minutes from midnight on the first day.
const hour = 60
const day = 24 * hour
const step = 2
const first_minute = 10 * hour
const last_minute = 3 * day + 10 * hour
const room_degrees = 22.0

// When the door opens each day, and for how long.
const daily_openings = [(430, 2), (464, 2), (750, 2), (1090, 4), (1150, 2), (1290, 2)]
const shopping = (day + 16 * hour + 20, 10)

type Load = idle | compressor | heater | locked_rotor

type Fridge {
  sample: Sample,
  load: Load = :idle,
  food_degrees: F64 = 4.0,
  // The air warms and cools faster than the food does, and the probe feels both.
  air_excess: F64 = 0.0,
  ice: F64 = 0.0,
  // The first start after each of these times fails, and leaves the compressor off for so long.
  bad_starts: List<(Int, Int)>,
  stall: (Int, Int) = (0, 0),
}

pub fn Sample.text(self) -> Text {
  bad_starts: List<(Int, Int)> = if self == :start_relay {
    [(day + 3 * hour, 130), (day + 14 * hour, 6), (2 * day + 2 * hour, 190)]
  } else {
    []
  }

  var fridge = Fridge { sample: self, bad_starts }, noise = random.new(Int(self))
  var text = "time,temp_c,power_w,door"
  for now in first_minute..last_minute by step {
    fridge.load = fridge.next_load(now)
    row = fridge.row(now, edit noise)
    if as_logged(self, now, row) is some(line) { text.add("\n{line}") }
    fridge.advance(now)
  }

  text
}

// The logger has faults of its own. In the healthy log, it misses a whole defrost.
fn as_logged(sample: Sample, now: Int, row: Str) -> Text? {
  match sample {
    :healthy if day + 23 * hour <= now < 2 * day + 2 * hour => none
    :healthy if now == 2 * day + 14 * hour => "{stamp(now)},4.#,"
    :start_relay if 2 * day + 15 * hour <= now < 2 * day + 16 * hour + 22 => none
    :defrost_heater if 20 * hour <= now < 20 * hour + 8 => "{stamp(now)},-127.0,,closed"
    else => Text(row)
  }
}

fn Fridge.next_load(edit self, now: Int) -> Load {
  has_heater = @sample != :defrost_heater or now < day + hour
  if has_heater and now % (8 * hour) < 22 { return :heater }

  (stalled_at, stall_length) = @stall
  stalled_for = now - stalled_at
  if stalled_for < stall_length {
    return if stalled_for is 6 | 12 { :locked_rotor } else { :idle }
  }

  cut_in = if @load == :compressor { 2.8 } else { 4.8 }
  if @food_degrees + @air_excess < cut_in { return :idle }

  if @load != :compressor and @bad_starts.first() is some((after, length)) and now >= after {
    _ = @bad_starts.remove(0)
    @stall = (now, length)
    return :locked_rotor
  }

  :compressor
}

fn Fridge.advance(edit self, now: Int) {
  @food_degrees += (room_degrees - @food_degrees) * 0.0056
  @air_excess *= 0.8
  match @load {
    :compressor => {
      // A little frost does no harm, but more chokes the evaporator.
      @food_degrees -= 0.28 * max(1.0 - max(@ice - 0.2, 0.0), 0.42 - @ice * 0.07)
      @ice += 0.0021
    }
    :heater => {
      @food_degrees += 0.1
      @air_excess += 0.3
      @ice = 0.0
    }
    :idle | :locked_rotor => {}
  }

  if is_door_open(now) {
    @food_degrees += 0.12
    @air_excess += 1.4
  }
}

fn Fridge.row(self, now: Int, edit noise: random.Rng) -> Text {
  degrees = @food_degrees + @air_excess + noise.float() * 0.1
  watts = match @load {
    :idle => 2 + noise.below(2)
    :compressor => 108 + noise.below(12)
    :heater => 385 + noise.below(10)
    :locked_rotor => 720 + noise.below(90)
  }

  (lamp, door) = if is_door_open(now) { (9, "open") } else { (0, "closed") }
  "{stamp(now)},{degrees.to_fixed(1)},{watts + lamp},{door}"
}

fn is_door_open(now: Int) -> Bool {
  shopping.0 <= now < shopping.0 + shopping.1
    or daily_openings.any(((from, length)) => from <= now % day < from + length)
}

fn stamp(now: Int) -> Text {
  date = time.Date.of(2027, 1, 4 + now / day) else panic("the samples end within the month")
  "{date} {(now % day / hour).zero_pad(2)}:{(now % hour).zero_pad(2)}"
}
