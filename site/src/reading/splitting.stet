// Splits a line into its cells.
import csv
import ./cells { read_power }
import ./names { mentions_power }
import ./units { is_kilowatts_in_full, is_symbol }

pub type Separator = tab | semicolon | comma | bar | spaces

// A comment needs its space, since a spreadsheet's errors also begin with #.
const comment_mark = "# "

pub fn is_comment(line: Str) -> Bool { line.starts_with(comment_mark) }

pub fn uncommented(line: Str) -> Str { line.trim_prefix(comment_mark) }

// Each line is split by itself, so that a stray quote spoils only the row that it's in.
pub fn split(line: Str, separator: Separator) -> List<Text>? {
  text = line.trim_prefix("\u{feff}").trim_suffix("\r")
  mark: csv.Separator = match separator {
    :tab => '\t'
    :semicolon => ';'
    :comma => ','
    :bar => '|'
    :spaces => return split_at_spaces(text)
  }

  var rows = csv.rows(text, mark) catch _ { return none }
  rows.pop()
}

fn split_at_spaces(line: Str) -> List<Text> {
  var values = List<Text>()
  for word in line.words() {
    if values.last() is some(previous) and continues(previous.lower_ascii(), word.lower_ascii()) {
      values[values.size - 1].add(" {word}")
    } else {
      values.push(word)
    }
  }

  values
}

// Whether a word belongs to the one before it, as a time does to its date or a unit to its number.
fn continues(previous: Str, word: Str) -> Bool {
  if previous == "date" and word == "time" { return true }

  // Unlike kW, this may be a column's whole name.
  if is_kilowatts_in_full(word) {
    return read_power(previous, :kilowatts) is not none or mentions_power(previous)
  }

  word.has(':') or word.starts_with("(") or word is "am" | "pm" or is_symbol(word)
}
