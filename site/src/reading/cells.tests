expect read_temperature(" 4.25 °C") == 43
expect read_temperature("39F") == 390
expect read_temperature("−18,5") == -185

expect read_power("112.4", :watts) == 112
expect read_power("0.112", :kilowatts) == 112
expect read_power("0,112 kW", :watts) == 112
expect read_power("112 W", :kilowatts) == 112

expect read_door(" OPEN") == true
expect read_door("1") == true
expect read_door("shut") == false
expect read_door("0") == false

test "a blank, an error or a probe's fault code is no measurement" {
  cell = each("", " ", "-", "ERR", "NaN", "inf", "1e2", "4.1.2", "-127", "-99", "65535")
  expect read_temperature(cell) is none
  expect read_power(cell, :watts) is none
  expect read_door(cell) is none
}

type Written = Int where -1300 <= it <= 2000

test "a temperature is read just if it's -60 or above, in either scale" (tenths: Written) {
  number = (F64(tenths) / 10.0).to_fixed(1)
  for unit in ["", " °C", "F"] {
    for cell in [number + unit, number.replace(".", ",").replace("-", "−") + unit] {
      found = read_temperature(cell).map(read => Int(read))
      expect found == if tenths >= -600 { some(Int(tenths)) } else { none }
    }
  }
}
