// All that comes of reading a text, for tests that expect two texts to be read alike.
import ../reading/lack { Lack, find_lack }
import ../reading/lines { Content }
import ../reading/log { Log }
import ../reading/names { Measurement }
import ../reading/scale { guess_scale, names_scale }
import ../reading/units { Scale }

pub table Mark | symbol: Str {
  comma        | ","
  semicolon    | ";"
  tab          | "\t"
  spaces       | " "
}

pub data Outcome {
  contents: List<Content>,
  is_refused: Bool,
  lack: Lack?,
  scale: Scale,
  named_scales: List<Scale>,
  names: List<List<Text>>,
}

// The text is written with commas, and read with the mark in their place.
pub fn outcome_of(text: Str, mark: Mark = :comma) -> Outcome {
  log = Log(text.replace(",", mark.symbol))
  lack = find_lack(log)
  Outcome {
    contents: log.lines.map(line => line.content),
    is_refused: lack is not none or log.readings.is_empty(),
    lack,
    scale: guess_scale(log),
    named_scales: Scale.all.filter(scale => names_scale(log, scale)),
    names: Measurement.all.map(measurement => log.layout.headings.names_for(measurement)),
  }
}

// Leaves out the two parts that quote the heading, and so follow its spelling.
pub fn Outcome.unquoted(self) -> Outcome { Outcome { ..self, lack: none, names: [] } }
