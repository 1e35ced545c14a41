// The thresholds. Each change marks the log up again at once.
import ../reading/units { Scale }
import ../rules/limits { Amount, Dial }
import ../session
import ../showing/dials { dial_groups, dial_label, dial_unit }
import ../showing/words
import ../source { OwnLog }

pub view ThresholdForm() {
  <div class="dials">
    if source.shown_own is some(own) { <OwnLogOptions own={own}/> }
    for (title, group) in dial_groups(session.limits.scale) key title {
      <h3>{title}</h3>
      for dial in group { <DialField dial={dial}/> }
    }
    <p class="step muted">
      "This logger's usual step is {words.duration(session.log.usual_step)}, so a silence of over "
      "{words.duration(session.limits.longest_step.seconds)} is unknown time. Where it keeps to a "
      "faster rate, a shorter one is too."
    </p>
    <button disabled={session.dials_moved == 0} on.click={session.reset_thresholds()}>
      "Reset the thresholds"
    </button>
  </div>
}

view DialField(dial: Dial) {
  live label = dial_label(dial)
  live number = as_number(session.thresholds.get(dial))

  <div class="dial" class.moved={session.thresholds.is_moved(dial)}>
    <label for="dial-{dial.name}">{@label}</label>
    <input
      id="dial-{dial.name}"
      type="number"
      step="any"
      aria-describedby="unit-{dial.name}"
      value={@number}
      on.change={turn(dial, value)}
    />
    <span id="unit-{dial.name}">{dial_unit(dial, session.limits.scale)}</span>
    <input
      type="range"
      aria-label="{@label} (slider)"
      min={as_number(dial.least)}
      max={as_number(dial.most)}
      step={as_number(dial.step)}
      value={@number}
      on.input={turn(dial, value)}
    />
  </div>
}

// The fields hold floats, which show 300 as "300" where an Amount would show "300.0".
fn as_number(amount: Amount) -> F64 { F64(amount.units) / 10.0 }

fn turn(dial: Dial, number: F64) {
  tenths = (number * 10.0).round().to_int_clamped(dial.least.units, dial.most.units)
  session.set_threshold(dial, Amount.units(tenths))
}

view OwnLogOptions(own: OwnLog) {
  <h3>"This log"</h3>
  <div class="options">
    <div class="segmented" role="group" aria-label="Its temperatures are in">
      for scale in Scale.all {
        <button
          aria-pressed={session.limits.scale == scale}
          on.click={source.keep(OwnLog { ..own, scale })}
        >
          {scale.symbol}
        </button>
      }
    </div>
    <label>
      <input
        type="checkbox"
        checked={own.is_door_reversed}
        on.change={source.keep(OwnLog { ..own, is_door_reversed: checked })}
      />
      "The door switch is reversed"
    </label>
  </div>
}
