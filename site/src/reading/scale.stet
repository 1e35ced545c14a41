// Which scale a log's temperatures are on.
import ./log { Log }
import ./units { Scale }

// Whether the temperature's heading names the scale, or any of its cells does.
pub fn names_scale(log: Log, scale: Scale) -> Bool {
  names = log.layout.headings.names_with_units(:temperature)
  names.filter_map(name => Scale.named_in(name)).first() == scale
    or log.lines.any(line => line.content is :row(row) and row.scale == scale)
}

// If both are named, Celsius wins, since on that scale no warm reading looks cold. If neither is, a
// fridge that's never below 28 degrees is more likely in Fahrenheit than broken from start to
// finish.
pub fn guess_scale(log: Log) -> Scale {
  claim every line in log.lines {
    if line.content is :row(row) and row.scale == :celsius { result == :celsius }
  }

  if log.readings.is_empty() or names_scale(log, :celsius) { return :celsius }
  if names_scale(log, :fahrenheit) { return :fahrenheit }
  if log.readings.all(reading => reading.temperature >= 280) { :fahrenheit } else { :celsius }
}
