import ../testing/examine { examine }
import ../testing/sketch { sketch }
import ../testing/usual_log { Change, up_to_row }

fn suspected(last_row: Int, changes: [Change]) -> List<Text> {
  accounts = examine(sketch(up_to_row(last_row, changes))).accounts
  suspects_of(accounts[0]).map(suspect => Text(suspect.label))
}

test "a long run points to the refrigerant, unless there's another suspect" {
  (run, warm) = (Change.draw(32, 131, 110), Change.warm(62, 121))
  expect suspected(151, [run, warm]) == ["Refrigerant, fans or airflow"]
  expect suspected(151, [run, warm, :open(52, 91)]) == ["Door or its seal"]
  expect suspected(151, [run, :warm(22, 121)]) == ["Thermostat or control board"]
  expect suspected(451, [run, warm]) == ["Defrost heater or timer"]
}

test "a stuck heater points to the defrost control" {
  expect suspected(151, [:draw(32, 131, 400), :warm(62, 121)]) == ["Defrost control"]
}

test "a rest while warm points to the thermostat, unless a start failed" {
  expect suspected(61, [:warm(32, 51)]) == ["Thermostat or control board"]
  expect suspected(61, [:warm(32, 51), :draw(22, 22, 750)]) == ["Start relay or compressor"]
}

test "a spell names each of its suspects once" {
  cuts: List<Change> = [:draw(22, 26, 0), :draw(42, 46, 0)]
  expect suspected(91, cuts + [Change.warm(32, 81), :open(32, 71), :draw(52, 52, 750)])
    == ["Power supply", "Door or its seal", "Start relay or compressor"]
}

test "a spell that fades has no suspect, though a start failed before it" {
  expect suspected(61, [:draw(22, 22, 750), :open(30, 30), :warm(32, 35)]).is_empty()
}
