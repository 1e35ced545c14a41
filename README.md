# Fridge Log Checker

A web page for a service technician whose customer's fridge "sometimes gets warm". Paste a logger's
rows, and it brackets the compressor runs, defrosts, failed starts and power cuts in the margin. Warm
spells that an open door or a defrost accounts for fade back. The rest stay highlighted, with their
evidence and the parts to check.

It has no server, and the log never leaves the browser. It's written in Stet, whose pages are
experimental, and has only been tried in Chromium.

    stet run --watch    # serves it at http://127.0.0.1:8080
    stet test --scripts # needs Node 22.15 or later, and Chromium
    stet prove
    stet release        # writes the site to site/dist

## Using it

- **Paste a log** anywhere on the page, or drop a file on it. Three made-up logs come with it: a
  healthy fridge, one with a bad start relay, and one with a dead defrost heater. Text that comes with a
  picture, as a spreadsheet's rows may, is treated as that text alone.
- **N** and **P** go to the next and the previous spell that needs explaining. Press a finding's row
  numbers to mark those rows, or drag along the overview to go anywhere.
- **Thresholds** marks the log up again as you move them. **Events** sorts and filters every run,
  rest, defrost and fault. **Copy report** gives the findings as text.
- **Rhythm**, below the highlighted spells and in the report, says how long the machine runs and
  rests, and how often it defrosts.
- The browser remembers the thresholds and the latest log.

A row is a time, a temperature, watts and a door state, such as `2027-01-04 10:02,4.3,2,open`.
Commas, semicolons, tabs, bars or spaces may separate them. If a heading names all four, they can be
in any order, among other columns. Dates may be ISO, day first, month first, Unix times or left out.
Blank lines are passed over. A power such as `1,200` or `1.200` is 1200 W, unless the log's other
numbers show that its mark is a decimal one.

A line that begins with `# ` is a comment. It's a heading only if it has as many cells as the rows
below it, one cell names the time, and none has over three words. Any other comment changes nothing
but row numbers. So that a damaged row can't decide, it's enough to match half of the rows down to
the next heading.

Above the first row, every line before a heading that names all four and isn't a comment is a title,
whatever it says.

If a later heading puts any of the four in another column, the rows below it are unreadable, until a
heading restores the first order. So are those below one that has energy in the power's place.

A log is refused, and the one that was open stays, if no row can be read, if its heading names only
three of the four with any out of its usual place, or if it has a column in Wh or kWh and no other
that fits the power. The refusal says what's missing. Three names in their usual places count as one
unreadable line, and the rows are read in the usual order. The units in those names count as they do
with four.

The scale is the one that the temperature's heading or cells name, or a column of just the unit. If
they name both, it's °C, with a warning. If they name neither, it's °F when no reading is below 28.
That's only a guess, and a warning by the headline and in the report says so until a scale is chosen
under Thresholds. Pasting the latest log again keeps that choice, and a reversed door switch.

If the heading names no other scale, a lone C or F straight after `temp` or `temperature` names it,
whatever follows, as in `temp_c_avg`. Spaces and any of `_-/.,` may stand between. `℃` and `℉` count
wherever `°C` and `°F` do, and `kilowatt` or `kilowatts` wherever kW does. Kilowatt hours are energy.

**Only one column is read for each measurement: the first that fits.** A name fits the temperature
if it has `temp` or `°` in it, the power if it has `power`, `watt`, `draw`, `(W)` or `(kW)`, and the
door if it has `door`. One with `room` or `ambient` never fits, and one that fits the temperature
fits nothing else. One in Wh or kWh never fits the power.
`drawer` doesn't count as `draw`, nor a leading `indoor` or `outdoor` as `door`.
If several fit, a warning by the headline and in the report names the one that was read and those
passed over. To have another read, rename those before it to something that doesn't fit, as in
`time,skip,fridge temp,power,door`, and paste the log again.

## How it decides

These are the starting thresholds, and each can be moved.

| Finding | Rule |
|-|-|
| Warm spell | From the first row above 6.0 °C (43 °F) until it's 0.3 degrees below that |
| Accounted for | It began within 20 min of an open door or a defrost, spent at most 45 min warm without either, lasted at most 2 h 45 min in all, and touches no unknown time. The clock doesn't stand still in it, or in the 20 min before |
| Door left open | An opening of over 60 min of known time. It's no cause, and the warm time during it counts toward those 45 min, even in a defrost. It gives its name to a highlighted spell that began during it or within 20 min after |
| Run | 50 W or more for over 3 min. One of over 3 h is evidence |
| Failed start | A shorter draw, or a single row, that reaches 300 W between two rows below 50 W |
| Power cut | Unbroken rows at 0 W, to the nearest watt, for at least 10 min. It's no rest. Cuts are only found in a log that shows a standby draw: 10 unbroken minutes anywhere, resting at 1 W or more with the door shut |
| Short cycling | 5 or more bursts in a row, parted only by rests of at most 10 min. A burst is a run or an unclear draw of at most 5 min, with a row below 50 W on each side. No unknown time may touch it |
| Defrost | 250 to 600 W for at least 10 min |
| Heater stuck on | That power for over an hour of known time. It excuses nothing. It gives its name to a highlighted spell that began during it or within 20 min after, unless a door left open does |
| Overdue defrost | Over 14 h of unbroken log without one, less its power cuts. The count pauses in a cut, and goes on after it. The rows and the length that are given still take in the cuts |
| Unknown time | An unreadable line, a clock that goes back, or a silence of over 1.5 times the logger's usual step, or 1.5 times the longest of ten steady steps just before or just after it. Over 20 min is always unknown |

A power cut or short cycling is evidence for a highlighted spell that it overlaps, or precedes by at
most those 20 min. Each highlighted spell names every suspect that its evidence calls for.

| Evidence | Suspect |
|-|-|
| Power cut | Power supply |
| Door left open | Door or its seal |
| Heater stuck on | Defrost control |
| Failed starts | Start relay or compressor |
| Short cycling | Overload protector or condenser |
| Overdue defrost | Defrost heater or timer |
| Rested while warm, and no failed starts | Thermostat or control board |
| Long run, and no other suspect | Refrigerant, fans or airflow |
| None of these | Nothing points to a part |

"What to check" stands above the spells, and gives each suspect once, with its spells' rows. Those
with most spells come first, and ties follow this table, but "Nothing points to a part" is always
last. They're leads to test.

The headline is green only if no spell needs explaining, there's no failed start, overdue defrost,
stuck heater, door left open, power cut or short cycling, and the unreadable rows don't outnumber the
read ones. "In the whole log" lists all those with their rows, and if they're all that's wrong, the
headline ends ", but there's more to check". So does the report's.

"Rhythm" comes after "In the whole log", and gives the usual and the longest length of three things.

| Line | What's counted |
|-|-|
| Runs | Each run in Events, unless there's unknown time just before or just after it, or it includes the log's first or last readable row |
| Rests between runs | From the row after one run to the row before the next, unless there's a defrost, a failed start, an unclear draw, a power cut or unknown time between the two |
| Defrost to defrost | From one defrost's first row to the row before the next, unless there's a power cut or unknown time between those two first rows |

"Usually" is the middle length, or the shorter of the two middle ones. The rows are those of the
longest, the earliest on a tie. A line with nothing to measure is left out, and so is the heading if
all three are. The rhythm changes no spell, suspect, event or headline.

Some things follow that may surprise you.

- One bad cell makes its whole row unreadable. One such row keeps a spell highlighted, restarts the
  count toward an overdue defrost, and splits a run in two, neither of which the rhythm measures.
- A step is the time from one readable row to the next. Ten in a row are steady if the longest is
  under twice the shortest, passing over those that don't move the clock forward. So a change of rate
  may cost one unknown step.
- In judging whether a door was left open, an opening lasts until a row shows the door shut. Unknown
  time adds nothing to it, but doesn't start it afresh, though Events lists the part on each side.
  Likewise, a heater is taken to be on until a row shows some other power.
- The 2 h 45 min is the longest opening, the longest defrost and the recovery added up, and moves with
  them. It catches a heater that cycles all night, or a door that reads shut now and then.
- Unreadable lines before the first readable row are one unknown stretch, and those after the last
  are another. Their length isn't guessed: the page counts their rows, a total that includes them
  says "at least", and the overview marks that end, though not to scale. A heading and the titles
  above it don't count as unreadable, unless a row came first, however damaged. A line is taken for a
  row if it has a time where a row would, and more besides. A title with no heading below it counts.
- A defrost is known only by its heater's draw, so a fridge without a heater seems to skip them all.
  A row below the running threshold is never the heater's, even if it's within the heater's range.
- A failed start beside a power cut is still one, and is evidence for a spell across the cut.
- A burst beside unknown time isn't counted, nor is a burst or a rest in which the clock stands still.
  Five others in a row are still short cycling. The standby draw's 10 min can't be moved.
- A temperature below -60 or above 200, in either scale, is a probe's fault code, and is unreadable.
- Temperatures are rounded to a tenth, and time zones are ignored. A log without dates can't show
  that a whole day is missing.
- Rows may share a time. The clock stands still where more do than twice the log's usual number, plus
  three. Those rows are still read, and a warning names the longest such stretch. Each one that's in
  a spell or the 20 min before is given as evidence, and a spell that would have faded is "Partly
  hidden by unknown time". They aren't counted among the unknown stretches.

## The rules that it keeps

These hold for any thresholds, but only of the rows as they were read. **Reading the text is mostly
tested, and not proved, so a misread log can get a wrong answer while every rule holds.** "Where the
proofs stop", below, lists the gaps that the rules share.

**The pasted text is never altered.** It's proved that the log's lines, joined up again, are the text
that came in. That the page saves and draws them as they are is tested. (The browser itself turns CR LF
into LF in the dialog's text box, and drops a file's byte-order mark.)

**Each reading comes from its own line.** It's proved that its time and measurements are those read
from that line. A time without a date is on the next day if it's over half a day before the last. A
line is only passed over if it's blank, a comment, or was taken for the heading or a title above it.
No row is read if the nearest heading above it was found to be reordered, or to give energy. Any other
row that can be read is kept, unless its time was judged to be out of order.

**It finds just what the thresholds call for.** That's proved of runs, rests, power cuts, failed
starts, short cycling, defrosts, overdue defrosts, door openings, stuck heaters, doors left open and
unclear draws, each from its first row to its last. `rules/definitions.stet` defines each kind.

**All unknown time is listed, and no more.** For any log with a readable row, it's proved that every
unreadable line, overlong silence and clock that goes back is in an unknown stretch. A stretch is
just the two rows on either side of one of those, or the unreadable lines at an end of the log.

**Unknown time never passes for a resting compressor, an overdue defrost, a power cut or short
cycling.** It's proved that none of them has any in it. An overdue defrost's rows hold no defrost, nor
what may be part of one, and are too close together for one to fit between them. Short cycling has no
unknown time at either edge, and no stopped clock in it.

**A power cut that's found never passes for a resting compressor.** It's proved that no row of a cut
is in a rest, or in the evidence that the compressor rested. Rows at 0 W that don't meet the rule for
a cut are a rest.

**A power cut that's found never makes a defrost overdue.** It's proved that a defrost is overdue just
when the unbroken log without one, from its first row to its last and less its power cuts, is over the
threshold. Rows at 0 W that don't meet the rule for a cut count toward it.

**A warm spell fades if it should, and only then.** It's proved that every warm reading is in one
spell, and that a spell fades just when it meets the rule for "Accounted for" above. For that, it must
be fully logged from its cause, and from the row before it to the row after. Apart from that rule,
it's proved that a spell never fades:

- as "After a defrost", on the strength of a heater that was on too long;
- if it outlasts the recovery time with the door shut and the heater off throughout;
- if it outlasts the longest opening, the longest defrost and the recovery time together.

The reason found for a spell, such as a slow recovery, is proved to be true of its rows. Which reason
becomes its title where several are true, "Heater stuck on" among them, is only tested.

**The headline is never green while the readable rows show a fault.** It's proved that the all-clear
is given just when no spell is highlighted, the unreadable rows don't outnumber the read ones, and
there's no failed start, overdue defrost, stuck heater, door left open, power cut or short cycling.
Green says nothing of missing or unreadable rows, even if they cover most of the time.

**Every finding points to the exact rows behind it.** It's proved that each piece of a spell's
evidence points to rows that show what it says. That includes the number of bursts in short cycling,
and the time with no run after power spikes. No run or unknown time parts those spikes from the spell,
but they may be long before it, or after it. That no evidence is left out or given twice is only
tested, as are the rows given for the faults under "In the whole log", and in Events.

**Every highlighted spell is under "What to check", and no faded one is.** It's proved that a
highlighted spell has just the suspects that the table gives for its evidence, and that no part is
suspected without rows that show that evidence. The list is proved to have each suspect once, in the
order given above, with just the spells that name it.

**The rhythm measures what it says.** It's proved that each line counts just the stretches that its
rule gives, and is left out just when there are none. "Usually" is their middle length, and is never
longer than "longest". "Longest" is the length of the rows that the line points to, the earliest on a
tie. No rest that's counted has unknown time, a power cut, a defrost, a failed start or an unclear draw
in it, and no time between defrosts has unknown time or a power cut. Every run that's counted is
fully logged from the row before it to the row after, and each of those is below the running threshold
or may be the heater's. That the rhythm changes no spell, suspect, event or headline is how the code is
built, and isn't proved.

### Where the proofs stop

- **Reading the text** is only tested: telling a heading from a title, a comment or a row, choosing the
  columns and their units, reading a cell, judging a time out of order, and refusing a log.
  So is the rule that a comment which isn't a heading changes nothing but row numbers.
  REVIEWS.md has logs that are still misread. That a time of day is under 24 hours is checked at run
  time.
- **Choosing the scale** is only tested, except that a log is proved never to be guessed as °F if a row
  was read as naming °C.
- **A silence is only unknown time if it's long for the logger.** Working out the logger's usual step,
  and its steady steps nearby, is only tested. Missing rows that leave no such silence aren't noticed.
- **A stopped clock isn't unknown time in these rules,** though a spell's evidence calls it that. So
  a rest, a power cut, an overdue defrost or a line of the rhythm may have one in it. Working out how
  many rows usually share a time, which decides what counts as stopped, is only tested.
- **What you set and see** is only tested: turning the dials into thresholds; all wording, with its
  figures and row numbers; the headline's color, and its ending ", but there's more to check"; the
  warnings, the margin, Events, the report, the drawings, pasting and the controls.
- **A panic isn't ruled out.** The proofs are about calls that return. `stet prove` lists the code that
  they assume returns.

## Limits that remain

Each of these can mislead a technician while every claim holds.

- **Unknown time and warnings don't change the headline's color,** unless most rows are unreadable.
  They're given just below it.
- **Some fridges rest at 0 W,** so in a log with no standby draw, a power cut reads as a rest. So do
  rows at 0 W that unknown time breaks into pieces of under 10 min.
- **A power cut is known time,** and lowers the share of time spent running. A cut that also stops the
  logger is only unknown time.
- **The fridge's defrost timer is taken to pause in a power cut.** If it starts afresh, a sound heater
  can still be blamed. So it can for an outage that isn't found as a cut, which also counts toward
  "Defrost to defrost".
- **Where the rate isn't steady for ten steps,** a silence is judged by the whole log's usual step
  alone, so rows lost from a short or uneven burst can pass for a rest.
- **A single row may be a defrost.** With rows 10 to 20 min apart, one at 450 W is, and can fade a
  spell, though it may be a failed start.
- **A temperature that never moves is known time,** so a probe that sticks at -60 or above is believed.
- **A stopped clock adds nothing to any length.** A door or a heater that's on while it stands still
  may not be listed as left open or stuck, and the rhythm's lengths there are too short.
- **The rhythm's "longest" is only the longest that's counted.** A run that lasts to the log's end
  or touches unknown time isn't, nor is a wait with a power cut, or the time since the last defrost. So
  "Icing up" gives 1 h 12 min, though it ends in a run of 34 h. The longer a run is, the likelier a bad
  row is to leave it out.
- **A run counts in the rhythm if rows at the heater's power part it from unknown time,** though those
  may be the compressor's. A defrost just after unknown time is taken to begin at its first row.
- **Defrost to defrost goes by the defrosts that were found.** If the rows are further apart than a
  defrost lasts, one may be missed and the length doubled.
- **A log has one order and one set of units.** A first heading within 120 lines, not counting
  comments, also applies to rows above it that have none. A later one that only changes °F to °C or W
  to kW, or swaps two probes, isn't noticed.
- **A letter after `temp` is believed,** so `Temp F shelf` is in °F, with no warning. One that's
  neither there nor at the name's end is missed, as in `Temp avg C top`. So is the unit of a column
  whose name doesn't fit, such as `load_kw`, and any in a heading with under three names.
- **A terse note can still pass for a heading,** as `# on time, door ok, temp ok, power ok` does, and
  the rows below it are then unreadable or misread. A real heading that's a comment is passed over
  if it has a name of four words or doesn't name the time, and its rows are read as if it weren't there.
- **A title with a cell for each of the four is taken for the heading,** unless one below it names all
  four and isn't a comment. So is such a line between the heading and the first row.
- **A heading with under three names that fit, and no energy, is taken for a title,** and its rows
  are read in the usual order. So is one with three that hasn't as many cells as a row may, as when
  spaces part both its columns and the words of their names.

## The code

In site/src, `reading/` turns text into a log, `rules/` finds what happened, and `showing/` works out
words and geometry. None of those has any state. `source`, `session` and `cursor` hold the state, and
`views/` draws it. To review the claims, start at `analyze` in `rules/analysis.stet`. A page test can't
put a picture on the clipboard, so test/paste.mjs tries that on the built site.

It uses Stet's look, panes, data_table, uploads, icons, dialog, tabs, toasts and shortcuts. These
parts might have fitted, and were left out:

- **code_view and data_table, for the rows.** The rows are whole lines with brackets, a trace and
  notices of gaps among them. code_view has no margin to draw in, and the lines mustn't be split into
  cells or sorted.
- **CodeField, for pasting.** Its Tab and Enter change the indents, and a log's tabs are data.
- **zoomable, for the overview.** A drag there moves the rows, which are its close-up.
- **tooltips.** The only two hints are for the pointer, and a `title` gives them.
