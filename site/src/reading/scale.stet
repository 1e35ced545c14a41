// Which scale a log's temperatures are on.
import ./log { Log }

pub table Scale | symbol: Str {
  celsius       | "°C"
  fahrenheit    | "°F"
}

// Goes by the unit in the heading or the first row. Without one, a fridge that's never below 28
// degrees is more likely in Fahrenheit than broken from start to finish.
pub fn Scale.guess(log: Log) -> Scale {
  first = log.readings.first() else return :celsius
  name = (log.layout.temperature_name() else "").trim()
  words = "{name},{log.lines[first.line].text.lower_ascii()}"
  if ["°f", "(f)", "_f,", " f,", "fahr"].any(clue => words.contains(clue)) { return :fahrenheit }
  if ["°c", "(c)", "_c,", " c,", "cels"].any(clue => words.contains(clue)) { return :celsius }
  if log.readings.all(reading => reading.temperature >= 280) { :fahrenheit } else { :celsius }
}
