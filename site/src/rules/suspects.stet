// The parts that a spell's evidence points to.
import ../reading/log { Log }
import ./analysis { Account, is_borne_out }
import ./definitions {
  is_failed_start, is_left_open, is_overdue_defrost, is_power_cut, is_run, is_short_cycling,
  is_stuck_on, length_of,
}
import ./limits { Limits }
import ./signs { Sign, rests_throughout, telling_rest }
import ./spans { Span }

// Ties in "What to check" follow this order.
pub table Suspect | label: Str                        | evidence: Str {
  power_supply    | "Power supply"                    | "Power cut"
  door            | "Door or its seal"                | "Door left open"
  defrost_control | "Defrost control"                 | "Heater stuck on"
  start_relay     | "Start relay or compressor"       | "Failed starts"
  overload        | "Overload protector or condenser" | "Short cycling"
  defrost_heater  | "Defrost heater or timer"         | "Overdue defrost"
  thermostat      | "Thermostat or control board"     | "Rested while warm, and no failed starts"
  refrigerant     | "Refrigerant, fans or airflow"    | "Long run, and no other suspect"
  nothing         | "Nothing points to a part"        | "None of these"
}

table points_to(sign: Sign) -> Suspect? {
  :power_cut        => :power_supply
  :door_left_open   => :door
  :heater_stuck_on  => :defrost_control
  :failed_starts(_) => :start_relay
  :short_cycling(_) => :overload
  :overdue_defrost  => :defrost_heater
  :rested           => :thermostat
  :long_run         => :refrigerant
  else              => none
}

pub fn suspects_of(account: Account) -> List<Suspect> {
  claim result.is_empty() != account.spell.needs_explaining()
  claim every suspect: Suspect {
    result.has(suspect) == (account.spell.needs_explaining() and calls_for(account, suspect))
  }

  if not account.spell.needs_explaining() { return [] }
  found = Suspect.all.filter(
    suspect => is_pointed_to(account, suspect) and not is_overruled(account, suspect)
  )
  prove every suspect: Suspect {
    found.has(suspect) == (suspect != :nothing and calls_for(account, suspect))
  }

  if found.is_empty() { [:nothing] } else { found }
}

fn is_pointed_to(account: Account, suspect: Suspect) -> Bool {
  account.evidence.any(item => points_to(item.sign) == suspect)
}

fn is_overruled(account: Account, suspect: Suspect) -> Bool {
  match suspect {
    // A compressor that's tried and failed isn't waiting for its thermostat.
    :thermostat => is_pointed_to(account, :start_relay)
    // Any other fault may be why it had to run so long.
    :refrigerant =>
      account.evidence.any(item => points_to(item.sign) is some(other) and other != :refrigerant)
    else => false
  }
}

// The table of suspects, as README.md gives it.
pub spec fn calls_for(account: Account, suspect: Suspect) -> Bool {
  evidence = account.evidence
  cut = evidence.any(item => item.sign == :power_cut)
  left_open = evidence.any(item => item.sign == :door_left_open)
  stuck_on = evidence.any(item => item.sign == :heater_stuck_on)
  failed = evidence.any(item => item.sign is :failed_starts(_))
  cycled = evidence.any(item => item.sign is :short_cycling(_))
  overdue = evidence.any(item => item.sign == :overdue_defrost)
  rested = evidence.any(item => item.sign == :rested)
  ran_long = evidence.any(item => item.sign == :long_run)
  has_other = cut or left_open or stuck_on or failed or cycled or overdue or rested
  match suspect {
    :power_supply => cut
    :door => left_open
    :defrost_control => stuck_on
    :start_relay => failed
    :overload => cycled
    :defrost_heater => overdue
    :thermostat => rested and not failed
    :refrigerant => ran_long and not has_other
    :nothing => not has_other and not ran_long
  }
}

// Whether these rows are a reason to test a part. This goes by the rows, and not by any sign.
pub spec fn is_ground_for(log: Log, limits: Limits, suspect: Suspect, span: Span) -> Bool {
  match suspect {
    :power_supply => is_power_cut(log, limits, span)
    :door => is_left_open(log, limits, span)
    :defrost_control => is_stuck_on(log, limits, span)
    :start_relay => is_failed_start(log, limits, span)
    :overload => is_short_cycling(log, limits, span)
    :defrost_heater => is_overdue_defrost(log, limits, span)
    :thermostat =>
      rests_throughout(log, limits, span) and length_of(log, limits, span) >= telling_rest
    :refrigerant => is_run(log, limits, span) and length_of(log, limits, span) > limits.long_run
    :nothing => false
  }
}

// No part is suspected without evidence whose rows show it.
pub proof fn suspects_have_grounds(log: Log, limits: Limits, account: Account, suspect: Suspect) {
  require is_borne_out(log, limits, account.spell, account.evidence)
  claim if suspects_of(account).has(suspect) and suspect != :nothing {
    any item in account.evidence {
      item.spans.size > 0 and every span in item.spans { is_ground_for(log, limits, suspect, span) }
    }
  }
}
