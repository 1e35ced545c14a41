// Where a line's names put the time, the temperature, the power and the door.
import ./names { columns_for, time_columns }
import ./rows { Columns }
import ./units { is_energy }

pub type Needed = time | temperature | power | door

// Each of the four that's named is in a column of its own.
pub data Places {
  count: Size,
  time: List<Size>,
  temperature: Size?,
  power: Size?,
  door: Size?,
  energy: Size?,
  // Whether one name is the first to fit two of the four, as "door power" may be.
  has_shared_name: Bool,
}

// This is none unless they could be a heading, which names at least three of the four, or has
// energy among three names or more.
pub fn Places.of(names: [Text]) -> Places? {
  (times, doors) = (time_columns(names), columns_for(names, :door))
  temperature = columns_for(names, :temperature).first()
  power = columns_for(names, :power).first()
  door = doors.first_where(at => at != power)
  time = times.filter(at => at != temperature and at != power and at != door)
  places = Places {
    count: names.size,
    time,
    temperature,
    power,
    door,
    // Beside a column of power, one of energy does no harm.
    energy: if power is none { names.find_where(name => is_energy(name)) } else { none },
    has_shared_name: door != doors.first() or time != times,
  }

  filled = names.filter(name => not name.is_blank())
  are_names = filled.size >= 3 and filled.all(name => not name.trim()[0].is_digit())
  if places.missing().size <= 1 or (places.energy is not none and are_names) {
    places
  } else {
    none
  }
}

pub fn Places.missing(self) -> List<Needed> {
  Needed.all.filter(needed => match needed {
    :time => @time.is_empty()
    :temperature => @temperature is none
    :power => @power is none
    :door => @door is none
  })
}

// The order that a log can be read by, if all four are named. A shared name may be a title's, or
// may be meant for either of its two. So it's enough to doubt an order, but never to give one.
pub fn Places.order(self) -> Columns? {
  if @time.is_empty() or @has_shared_name { return none }
  Columns {
    count: @count,
    time: @time,
    temperature: try @temperature,
    power: try @power,
    door: try @door,
  }
}

pub fn Places.keep_to(self, order: Columns) -> Bool {
  // One that leaves a name out may also name just the date, or just the time of day.
  (@time == order.time or (not @missing().is_empty() and @time.all(at => order.time.has(at))))
    and (@temperature is none or @temperature == order.temperature)
    and (@power is none or @power == order.power)
    and (@door is none or @door == order.door)
}
