// What each threshold is called.
import ../reading/units { Scale }
import ../rules/limits { Dial }

pub table dial_label(dial: Dial) -> Str {
  :warm_celsius or :warm_fahrenheit => "Warm above"
  :margin                           => "Recovered when below that by"
  :lead                             => "Follows a door or defrost within"
  :recovery                         => "Recovers promptly within"
  :longest_opening                  => "Door is left open after"
  :running                          => "Running from"
  :long_run                         => "A run is long after"
  :spike                            => "A failed start spikes to"
  :longest_failed_start             => "A failed start lasts at most"
  :heater_low                       => "Heater draws at least"
  :heater_high                      => "Heater draws at most"
  :shortest_defrost                 => "A defrost lasts at least"
  :longest_defrost                  => "Heater is stuck on after"
  :defrost_interval                 => "A defrost is overdue after"
  :step_ratio                       => "Rows are missing after"
  :shortest_cut                     => "A power cut lasts at least"
  :fewest_bursts                    => "Short cycling takes at least"
  :longest_burst                    => "A burst lasts at most"
  :longest_pause                    => "A rest between bursts lasts at most"
}

pub fn dial_unit(dial: Dial, scale: Scale) -> Str {
  match dial {
    :warm_celsius | :warm_fahrenheit | :margin => scale.symbol
    :lead | :recovery | :longest_opening | :longest_failed_start | :shortest_defrost
      | :longest_defrost | :shortest_cut | :longest_burst | :longest_pause => "min"
    :running | :spike | :heater_low | :heater_high => "W"
    :long_run | :defrost_interval => "h"
    :fewest_bursts => "bursts"
    :step_ratio => "steps"
  }
}

pub fn dial_groups(scale: Scale) -> List<(Text, List<Dial>)> {
  [
    ("Warm spells", [Dial.warm(scale), :margin, :lead, :recovery, :longest_opening]),
    ("Compressor", [:running, :long_run, :spike, :longest_failed_start]),
    ("Short cycling", [:fewest_bursts, :longest_burst, :longest_pause]),
    (
      "Defrost",
      [:heater_low, :heater_high, :shortest_defrost, :longest_defrost, :defrost_interval],
    ),
    ("Power supply", [:shortest_cut]),
    ("Logger", [:step_ratio]),
  ]
}
