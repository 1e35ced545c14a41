// The detection rules, in the technician's words and with his thresholds.
import widgets/dialog
import ../rules/limits { shortest_standby }
import ../rules/suspects { Suspect }
import ../session
import ../showing/leads { leads_proviso }
import ../showing/words { degrees, duration }

pub view Help(on.close) {
  limits = session.limits

  <dialog.Dialog class="help" aria-label="How it decides" on.close={on.close()}>
    // Otherwise the focus would start at Close, and take the text to its end.
    <h2 tabindex="-1" autofocus>"How it decides"</h2>
    <dl>
      <dt data-tone="unexplained">"Warm spell"</dt>
      <dd>
        "From the first row above {degrees(limits.warm, limits.scale)} until it's back to "
        "{degrees(limits.recovered, limits.scale)}. It stays highlighted unless it's accounted for."
      </dd>
      <dt data-tone="faded">"Accounted for"</dt>
      <dd>
        "It began within {duration(limits.lead)} of an open door or a defrost, spent at most "
        "{duration(limits.recovery)} warm without either, lasted at most "
        "{duration(limits.longest_excused())} in all, and touches no unknown time. The clock "
        "mustn't stand still in it, or in the {duration(limits.lead)} before."
      </dd>
      <dt data-tone="unexplained">"Door left open"</dt>
      <dd>
        "An opening of over {duration(limits.longest_opening)} of known time excuses nothing, and "
        "the warm time during it counts against a prompt recovery. It lasts until a row shows the "
        "door shut."
      </dd>
      <dt data-kind="run">"Run"</dt>
      <dd>
        "{limits.running} W or more, for longer than {duration(limits.longest_failed_start)}."
      </dd>
      <dt data-kind="failed_start">"Failed start"</dt>
      <dd>
        "A shorter draw, or a single row, that reaches {limits.spike} W between two rows below "
        "{limits.running} W."
      </dd>
      <dt data-kind="short_cycling">"Short cycling"</dt>
      <dd>
        "{limits.fewest_bursts} or more bursts in a row, parted only by rests of at most "
        "{duration(limits.longest_pause)}. A burst is a run or an unclear draw of at most "
        "{duration(limits.longest_burst)}, with a row below {limits.running} W on each side. No unknown "
        "time may touch it, and the clock mustn't stand still in it."
      </dd>
      <dt data-kind="power_cut">"Power cut"</dt>
      <dd>
        "Unbroken rows at 0 W for at least {duration(limits.shortest_cut)}. It's no rest. Some fridges "
        "rest at 0 W, so cuts are only found in a log that shows a standby draw: "
        "{duration(shortest_standby)} unbroken, resting at 1 W or more with the door shut."
      </dd>
      <dt data-kind="defrost">"Defrost"</dt>
      <dd>
        "{max(limits.heater_low, limits.running)} to {limits.heater_high} W for at least "
        "{duration(limits.shortest_defrost)}. "
        "One that's over {duration(limits.longest_defrost)} of known time is a stuck heater, and excuses "
        "nothing. For that, it lasts until a row shows the heater off."
      </dd>
      <dt data-kind="overdue_defrost">"No defrost"</dt>
      <dd>
        "Over {duration(limits.defrost_interval)} of unbroken log without one, less its power cuts. "
        "The count pauses in a cut, though the rows and the length that are given take it in. Rows at "
        "0 W that aren't a cut still count."
      </dd>
      <dt data-kind="unclear">"Unclear draw"</dt>
      <dd>"Too brief and weak to name, or cut off by unknown time."</dd>
      <dt data-kind="unknown">"Unknown time"</dt>
      <dd>
        "Missing rows, unreadable rows, or a clock that goes back. It never counts as a resting "
        "compressor, a power cut or a skipped defrost. Unreadable rows at the start or the end of "
        "the log count too, though their length isn't known."
      </dd>
      <dt>"Suspects"</dt>
      <dd>
        "A power cut, short cycling or a stuck heater is evidence for a highlighted spell that it "
        "overlaps, or precedes by at most {duration(limits.lead)}. The spell names every suspect that "
        "its evidence calls for:"
        <ul>
          for suspect in Suspect.all { <li>"{suspect.evidence}: " <b>{suspect.label}</b></li> }
        </ul>
      </dd>
      <dt>"What to check"</dt>
      <dd>
        "Each suspect once, with its spells. Those with most spells come first, and ties follow the "
        "list above, but “{Suspect.nothing.label}” is always last. {leads_proviso}"
      </dd>
      <dt>"Rhythm"</dt>
      <dd>
        "Runs are as in Events, without one that has unknown time just before or just after it, or "
        "that includes the first or last readable row. So a longer run may be left out. A rest "
        "between runs reaches from the row after one run to the row before the next, and is left out "
        "if it has a defrost, a failed start, an unclear draw, a power cut or unknown time in it. "
        "Defrost to defrost reaches from one defrost's first row to the row before the next, and is "
        "left out if it has a power cut or unknown time in it. “Usually” is the middle length, or the "
        "shorter of the two middle ones. The rows are those of the longest, the earliest on a tie."
      </dd>
      <dt>"Headline"</dt>
      <dd>
        "It's green only if no spell needs explaining, there's no failed start, overdue defrost, stuck "
        "heater, door left open, power cut or short cycling, and the unreadable rows don't outnumber "
        "the read ones."
      </dd>
      <dt>"Columns"</dt>
      <dd>
        "If several fit the temperature, the power or the door, the first is read, and a warning "
        "names the rest. Room and ambient columns never fit, and nor does energy in Wh or kWh. Below "
        "a later heading in another order, the rows are unreadable."
      </dd>
      <dt>"Pasting"</dt>
      <dd>
        "Text that comes with a picture is treated as that text alone. A picture isn't a log."
      </dd>
      <dt>"Units"</dt>
      <dd>
        "The units in a heading's names count, even if it names only three of the four. If the "
        "temperature's name has no other scale, a lone C or F straight after “temp” or “temperature” "
        "is taken for one, whatever it was meant for. ℃ and ℉ count as °C and °F, and kilowatts as "
        "kW. A later heading can't change the units."
      </dd>
      <dt>"Comments and titles"</dt>
      <dd>
        "A line that begins with “# ” is a heading only if it has as many cells as the rows below it, "
        "one cell names the time, and none has over three words. Any other comment changes nothing "
        "but row numbers. Above the first row, every line before a heading that names all four and "
        "isn't a comment is a title, whatever it says. A terse note can still pass for a heading, and "
        "so can a title with no such heading below it."
      </dd>
    </dl>
    <footer><button on.click={on.close()}>"Close"</button></footer>
  </dialog.Dialog>
}
