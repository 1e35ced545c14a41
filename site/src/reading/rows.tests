test "a title may have a time in it, and a row may be too short to show one among three cells" {
  format = RowFormat { separator: :comma, columns: none }
  (line, is_row) = each(("Started,2027-01-04 09:00,,", false), ("09:30,12", true))
  expect format.is_meant_as_row(line) == is_row
  expect has_a_time(split(line, :comma) else []) != is_row
}
