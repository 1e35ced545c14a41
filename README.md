# Fridge Log Checker

This web page is for a service technician whose customer's fridge "sometimes gets warm". You paste a
logger's rows, and it brackets the compressor runs, defrosts, failed starts and power cuts in the
margin. Warm spells that an open door or a defrost accounts for fade back. The rest stay highlighted,
with their evidence and the parts to check.

The page has no server, so the log never leaves the browser. It's written in Stet, whose pages are
experimental, and it has only been tried in Chromium. To start it, you need Stet and Node 22.15 or
later. Run this in the project's folder, and open http://127.0.0.1:8080.

```sh
stet run --watch
```

## Check a log

Copy these lines, and paste them anywhere on the page. Each row has a time, a temperature, the power
in watts and the state of the door.

```csv
time,temp_c,power_w,door
2027-01-04 10:00,4.0,110,closed
2027-01-04 10:05,3.8,110,closed
2027-01-04 10:10,4.1,2,closed
2027-01-04 10:15,4.9,750,closed
2027-01-04 10:20,5.4,2,closed
2027-01-04 10:25,5.9,760,closed
2027-01-04 10:30,6.5,2,closed
2027-01-04 10:35,7.2,2,closed
2027-01-04 10:40,6.4,110,closed
2027-01-04 10:45,5.1,110,closed
2027-01-04 10:50,4.2,2,closed
```

At the starting thresholds, the headline says "1 warm spell needs explaining", and the spell reads as
follows. The heading counts as row 1.

```text
No door or defrost explains it
Mon 4 Jan, 10:30 · 15 min, up to 7.2 °C
Warm in rows 8–10
2 short power spikes of up to 760 W, with no run in the 10 min after them row 5 row 7
No open door or normal defrost in the 20 min before it got warm rows 4–8
Back to 5.7 °C or below row 11
Suspect: Start relay or compressor
```

So the compressor twice tried to start and failed, and the fridge warmed up until it ran again.

- Press a finding's row numbers to mark those rows, or drag along the overview to go anywhere.
- Press **N** or **P** to go to the next or the previous spell that needs explaining.
- Move the **Thresholds** to suit the machine, and the log is marked up again as you do.
- Open **Events** to sort and filter every run, rest, defrost and fault.
- Press **Copy report** to get the findings as text.

Three made-up logs come with the page: a healthy fridge, one with a bad start relay, and one with a
dead defrost heater. Before you trust a green headline, read the [limits](#limits).

## What is proved, and what is only tested

Stet's prover has checked the following for every log and for any thresholds. It goes by the rows as
they were read, so **a misread log can get a wrong answer while every proof holds.**

- **The pasted text is never altered.** The log's lines, joined up again, are the text that came in.
- **Each reading comes from its own line.** A line is only passed over if it's blank, a comment, or
  was taken for the heading or a title. No row is read if the nearest heading above it was found to be
  reordered, or to give energy. Any other row that can be read is kept, unless its time was judged to
  be out of order.
- **The page finds just what the thresholds call for,** from the first row to the last. That goes for
  runs, rests, power cuts, failed starts, short cycling, defrosts, overdue defrosts, door openings,
  stuck heaters, doors left open and unclear draws.
- **All unknown time is listed, and no more,** in any log with a readable row.
- **Unknown time never passes for a rest, an overdue defrost, a power cut or short cycling.** An
  overdue defrost's rows hold no defrost, nor what may be part of one.
- **A power cut that's found never passes for a rest,** even in a spell's evidence, and it never makes
  a defrost overdue.
- **Every warm reading is in one spell, which fades just when it's [accounted for](#warm-spells).**
  Apart from that rule, no spell fades as "After a defrost" on the strength of a heater that was on too
  long. Nor does one fade if it outlasts the recovery time with the door shut and the heater off, or
  if it outlasts the longest opening, the longest defrost and the recovery time together.
- **The reason that's found for a spell is true of its rows,** whether it's a slow recovery, a stuck
  heater or any other.
- **Each piece of a spell's evidence points to rows that show what it says.** That includes the number
  of bursts in short cycling, and the time with no run after power spikes.
- **The all-clear is given just when its [rule](#the-headline) is met,** so never while the readable
  rows show one of the six faults.
- **"What to check" has every highlighted spell, and no faded one.** It gives just the
  [suspects](#suspects) that the evidence calls for, in the right order, and no part is suspected
  without rows that show why.
- **The [rhythm](#rhythm) counts just the stretches that its rules give,** and gives their middle and
  longest lengths, with the right rows. No unknown time is in any of them.

The rest is only tested.

- **Reading the text is only tested.** That means telling a heading from a title, a comment or a row,
  choosing the columns and their units, reading a cell, judging a time out of order, and refusing a
  log. So is the rule that other comments change nothing but row numbers. That a time of day is under
  24 hours is checked at run time.
- **Choosing the scale is only tested,** except that a log is proved never to be guessed as °F if a row
  was read as naming °C.
- **Working out the logger's habits is only tested.** Those are its usual step, its steady steps and
  how many rows usually share a time. They decide what counts as a silence or a stopped clock.
- **It's only tested that a spell's evidence is complete,** with nothing given twice, and that the
  right title is chosen where several are true.
- **What you set and see is only tested.** That means turning the dials into thresholds, all wording
  with its figures and row numbers, the headline's color and ending, the warnings, "In the whole log",
  Events, the margin, the drawings, the report, pasting, saving and the controls.

That the rhythm changes no other finding is how the code is built, and isn't proved. Nor is a panic
ruled out, since the proofs are about calls that return. `stet prove` lists the code that they assume
returns.

## The exact rules

The [limits](#limits) say where these rules can mislead, and which logs are misread in spite of them.

### Opening a log

You can paste a log on the page or into the "Paste a log" dialog. You can also open a file from that
dialog, or drop one on the page while the dialog is shut. Text that comes with a picture, as a
spreadsheet's rows may, is treated as that text alone. The browser itself turns CR LF into LF in the
dialog's box, and drops a file's byte-order mark.

The browser remembers the thresholds and the latest log, and the page says if it couldn't save a log.
If that log's exact text comes again, it keeps its chosen scale and a reversed door switch.

A log is refused, and the one that was open stays, if no row can be read. It's also refused, with a
message that says what's missing, if its heading names only three of the four columns with any out of
its usual place, or has a column of energy and no other that fits the power.

### Rows

- The usual order is time, temperature, power and door. Commas, semicolons, tabs, bars or spaces may
  separate them. Blank lines are passed over.
- Dates may be ISO, day first, month first, Unix times or left out. Time zones are ignored. A time
  without a date is on the next day if it's over half a day before the last.
- Temperatures are rounded to a tenth. One below -60 or above 200, in either scale, is a probe's fault
  code, and can't be read.
- Powers are rounded to a watt. One such as `1,200` or `1.200` is 1200 W, unless the log's other
  numbers show that its mark is a decimal one.
- One bad cell makes its whole row unreadable.

### Headings, titles and comments

- A heading that names all four gives the log's order. It may have other columns too, so long as none
  is [taken for one of the four](#columns).
- A heading with three names in their usual places counts as one unreadable line, and the rows are
  read in the usual order. Its units count as they do with four. So it is with a heading in which one
  name is the first to fit two of the four, as `door power` may be. If such a heading has another
  order, its rows can't be read.
- Above the first row, every line before a heading that names all four and isn't a comment is a title,
  whatever it says. That heading and its titles don't count as unreadable, but a title with no heading
  below it does.
- Once a row has come, however damaged, headings and titles do count as unreadable. A line is taken
  for a row if it has a time where a row would, and more besides. A first heading within 120 lines, not
  counting comments, also applies to the rows above it that have none.
- If a later heading puts any of the four in another column, or has energy in the power's place, the
  rows below it are unreadable until a heading restores the first order.
- A line that begins with `# `, with the space, is a comment. It's a heading only if one cell names
  the time, none has over three words, and it has as many cells as at least half of the rows down to
  the next heading. Any other comment changes nothing but row numbers.

### Columns

| Column | A name fits if it has this in it |
|-|-|
| Time | `date` or `time`. The first of each is read, and they're joined |
| Temperature | `temp` or `°` |
| Power | `power`, `watt`, `draw`, `(W)` or `(kW)`, unless it's in Wh or kWh, which is energy |
| Door | `door` |

A name with `room` or `ambient` never fits, and one that fits the temperature fits nothing else.
`drawer` doesn't count as `draw`, nor a leading `indoor` or `outdoor` as `door`.

If several fit the temperature, the power or the door, only the first is read. A warning by the
headline and in the report names it and those passed over. To have another read, rename those before
it, as in `time,skip,fridge temp,power,door`, and paste the log again.

### Units

The scale is the one that the temperature's heading or cells name, or a column that has just `°C`,
`°F`, `Celsius` or `Fahrenheit`. If the heading names no other scale, a lone C or F straight after
`temp` or `temperature` names it, whatever follows, as in `temp_c_avg`. Spaces and any of `_-/.,` may
stand between.

If both scales are named, it's °C, with a warning. If neither is, it's °F when no reading is below 28,
and otherwise °C. A warning by the headline and in the report says that °F is only a guess, until a
scale is chosen under Thresholds.

`℃` and `℉` count wherever `°C` and `°F` do, and `kilowatt` or `kilowatts` wherever kW does. So
kilowatt hours are energy.

### Unknown time

From here on, the figures are the starting thresholds, and most can be moved.

Unknown time is an unreadable line, a clock that goes back, or a silence. A step is the time from one
readable row to the next, and it's a silence if it's over any of these:

- 20 min, which can't be moved;
- 1.5 times the usual step of the whole log;
- 1.5 times the longest of ten steady steps just before or just after it. Ten in a row are steady if
  the longest is under twice the shortest, passing over those that don't move the clock forward.

An unknown stretch is the two rows on either side of such time. The unreadable lines before the first
readable row are a stretch too, and so are those after the last. Their length isn't guessed: the page
counts their rows, a total that includes them says "at least", and the overview marks that end, though
not to scale.

Rows may share a time. The clock stands still where more do than twice the log's usual number, plus
three. Those rows are still read, and aren't an unknown stretch, but a warning names the longest stop.

### What the machine did

Unknown time ends each of these. So one bad row splits a run in two, and restarts the count toward an
overdue defrost.

| Finding | Rule |
|-|-|
| Run | 50 W or more for over 3 min, unless it may be a defrost, or is a single row that reaches 300 W |
| Failed start | A shorter draw, or a single row, that reaches 300 W between two rows below 50 W. One beside a power cut still counts |
| Unclear draw | Any other draw of 50 W or more, which is too brief to name or is cut off by unknown time |
| Rest | Rows below 50 W that aren't a power cut |
| Power cut | Rows at 0 W for at least 10 min, in a log that shows a standby draw. That's 10 unbroken minutes anywhere, resting at 1 W or more with the door shut, and can't be moved |
| Short cycling | 5 or more bursts in a row, parted only by rests of at most 10 min. A burst is a run or an unclear draw of at most 5 min, with a row below 50 W on each side. A burst beside unknown time isn't counted, nor is a burst or a rest in which the clock stands still |
| Defrost | 250 to 600 W for at least 10 min. A row below the running threshold is never the heater's |
| Overdue defrost | Over 14 h without a defrost, in rows too close together for one to fit between them. The count pauses in a power cut, though the rows and the length that are given take it in. Events calls it "No defrost" |

These two last until a row shows the door shut, or some other power. Unknown time adds nothing to
them, but doesn't start them afresh, though Events lists the part on each side.

| Finding | Rule |
|-|-|
| Door left open | An opening of over 60 min |
| Heater stuck on | A defrost's power for over 60 min |

### Warm spells

A warm spell lasts from the first row above 6.0 °C (43 °F) until it's 0.3 degrees below that. It's
accounted for, and fades, just when all of these hold.

- It began within 20 min of an open door or a defrost. A door left open or a stuck heater is no cause.
- It spent at most 45 min warm without such a cause. Time with the door left open always counts toward
  that, even in a defrost.
- It lasted at most 2 h 45 min in all. That's the longest opening, the longest defrost and the recovery
  added up, and moves with them. It catches a heater that cycles all night, or a door that reads shut
  now and then.
- There's no unknown time from its cause, or from the row before it, to the row after it.
- The clock doesn't stand still in it, or in the 20 min before. Each such stop is given as evidence,
  and a spell that would have faded is "Partly hidden by unknown time".

A highlighted spell that began during a door left open, or within 20 min after, is named for it.
Failing that, it's named for a stuck heater in the same way.

### Suspects

A power cut or short cycling is evidence for a highlighted spell that it overlaps, or precedes by at
most those 20 min. A failed start is evidence if only rests, power cuts and other failed starts part it
from the spell. So is a rest of 15 min while it's warm, and a run of over 3 h that overlaps it. Each
highlighted spell names every suspect that its evidence calls for.

| Evidence | Suspect |
|-|-|
| Power cut | Power supply |
| Door left open | Door or its seal |
| Heater stuck on | Defrost control |
| Failed starts | Start relay or compressor |
| Short cycling | Overload protector or condenser |
| Overdue defrost | Defrost heater or timer |
| Rested while warm, and no failed starts | Thermostat or control board |
| Long run, and no other suspect | Refrigerant, fans or airflow |
| None of these | Nothing points to a part |

"What to check" stands above the spells, and gives each suspect once, with its spells' rows. Those
with most spells come first, and ties follow this table, but "Nothing points to a part" is always
last. They're leads to test.

### The headline

The six faults are a power cut, a failed start, short cycling, an overdue defrost, a stuck heater and a
door left open. "In the whole log" lists them with their rows.

The headline is green just when no spell needs explaining, there's no fault, and the unreadable rows
don't outnumber the read ones. If it isn't green, though no spell needs explaining, it ends ", but
there's more to check". So does the report's.

### Rhythm

"Rhythm" comes after "In the whole log", on the page and in the report. It gives the usual and the
longest length of three things.

| Line | What's counted |
|-|-|
| Runs | Each run in Events, unless there's unknown time just before or just after it, or it includes the log's first or last readable row |
| Rests between runs | From the row after one run to the row before the next, unless there's a defrost, a failed start, an unclear draw, a power cut or unknown time between the two |
| Defrost to defrost | From one defrost's first row to the row before the next, unless there's a power cut or unknown time between those two first rows |

"Usually" is the middle length, or the shorter of the two middle ones. The rows are those of the
longest, the earliest on a tie. A line with nothing to measure is left out, and so is the heading if
all three are. The rhythm changes no spell, suspect, event or headline.

## Limits

Each of these can mislead a technician while every proof holds.

### A warm fridge can get a green headline

- **Green says nothing of time that wasn't logged,** even if that's nearly all of it. Unknown time and
  warnings are only given below the headline. Missing rows that leave no silence aren't noticed, nor
  is a whole day that's missing from a log without dates.
- **The warm rows may be just the unreadable ones,** as when an alarm adds `,HIGH` to them, or the
  times run on from `24:00:00`.
- **The wrong probe may be read with no warning,** as under `time,set temp,cabinet,power,door`, or
  `time,cold room temp,evaporator temp,power,door`. A probe that sticks at -60 or above is believed.
- **A stray F can set the scale with no warning,** as in `Temp F shelf` or `Temp Ch. F`. So can a
  column of `°F` that's meant for the room.
- **A scale can be missed, and 30 °C guessed to be 30 °F.** That happens with a column of bare `C`,
  and with a letter that's neither after `temp` nor at the name's end, as in `Temp avg C top`.
- **A log has one set of units.** A later heading that only changes °F to °C or W to kW, or swaps two
  probes, isn't noticed.
- **A heading can be missed, and the watts read as degrees.** One with under three names that fit, and
  no energy, is taken for a title, as `time,W,C,door` is. So is one with three that hasn't as many cells
  as a row may, as when spaces part both its columns and the words of their names. A comment is passed
  over if it has a name of four words, or doesn't name the time. The units of all these are lost too.
- **A note or a title can pass for a heading,** and the rows below it are then unreadable or misread.
  `# on time, door ok, temp ok, power ok` does. So does a title with a cell for each of the four,
  unless the heading is below it and isn't a comment, and so does such a line between the heading and
  the first row.
- **How warm it got never stops a spell from fading,** so 44 min at 35 °C after an open door is
  accounted for. Nor do spells add up, even if they fill most of the log.
- **A single row may be a defrost.** With rows 10 to 20 min apart, one at 450 W is, and can fade a
  spell, though it may be a failed start.
- **One job's thresholds carry over to the next.** The only sign is the tab's "1 changed".
- **A chosen scale can be lost.** A log with CR LF line endings that's pasted on the page, and then
  into the dialog, counts as a new log. It loses a reversed door switch too.
- **Of two dropped files, the second is ignored,** with no message.

### A fault can be missed

- **A logger that slows down can lose all of its slower part,** since each of those steps is then a
  silence. Raising "Rows are missing after" brings it back, but no warning suggests that. A row every
  1.5 s, timed to the second, loses every other step, and rows that run newest first lose them all.
- **Rows that are lost from a short or uneven burst can pass for a rest,** since without ten steady
  steps, only the whole log's usual step judges a silence.
- **One bad row every 12 h hides a dead defrost heater.**
- **A failed start that lasts over 3 min is a run,** as two rows 2 min apart are.
- **A power cut reads as a rest if the log shows no standby draw,** since some fridges rest at 0 W. So
  do rows at 0 W that unknown time breaks into pieces of under 10 min. A cut that also stops the logger
  is only unknown time.
- **A stopped clock adds nothing to any length.** A door or a heater that's on meanwhile may not be
  listed as left open or stuck. A rest, a power cut, an overdue defrost or a line of the rhythm may
  have a stop in it, though a spell's evidence calls that unknown time.
- **Kilowatts are read as watts** if only a name that doesn't fit the power gives them, as `load_kw`
  does.

### A finding or a figure can mislead

- **Another name with `time` or `date` in it can displace the time.** A column `run time` before the
  real one is read as the clock, with no word of it. `uptime` there, or `validated` anywhere in a log
  with no column named for the date, has the log refused.
- **A failed start may be blamed for a spell that's long after it, or already over.**
- **A sound defrost heater can be blamed** if its timer starts afresh after a power cut, or for an
  outage that isn't found as a cut. A defrost is known only by its heater's draw, so in a fridge
  without a heater it's always overdue.
- **The 20 min run from a defrost's last row, and not from its end,** so with a slow logger a spell
  just after a defrost may seem to have no cause.
- **A last row that's cut short can pass for a recovery,** as when a final `12.0` is cut to `1`.
- **A log that's all within `01/04/2027` is dated 1 April,** with no warning.
- **A threshold in watts loses its fraction,** though the field and the report still show it.
- **A power cut is known time,** and lowers the share of time spent running.
- **The rhythm's "longest" is only the longest that's counted.** "Icing up" gives 1 h 12 min, though it
  ends in a run of 34 h. The longer a run is, the likelier a bad row is to leave it out. The time since
  the last defrost is never counted.
- **A run counts in the rhythm if rows at the heater's power part it from unknown time,** though those
  may be the compressor's. A defrost just after unknown time is taken to begin at its first row.
- **"Defrost to defrost" goes by the defrosts that were found.** One that falls between two rows
  doubles it, and an outage that isn't found as a cut lengthens it. One low row can split a defrost in
  two, and make it a few minutes.
- **The report doesn't say that the door switch was reversed,** so its openings contradict their rows.

### A sound log can be refused, and the page has rough edges

- **With spaces between the columns,** a time without a date has to come first, and a name of two
  words, such as `Door State` or `temp [C]`, can have the log refused.
- **A file with bare CR line endings is refused.**
- **A refusal may say "not a whole row" of a row that's whole.** Unless the log has tabs, it may not
  name the cell that can't be read.
- **A file that's dropped on the "Paste a log" dialog isn't opened,** and nothing says why.
- **A replaced log is gone after 10 s,** when Undo goes. After three pastes, the older Undo loses the
  third log.
- **In a window of 1180 px or less, the reason that a row is unreadable is hidden.**
- **A large or noisy log is slow.** 259,200 rows took 7 s to open, and a log with 4,827 spells took
  15 s. One with 2,909 spells and many failed starts gave a report of 45 MB.

## The code

```sh
stet test --scripts # runs the tests, which need Chromium
stet prove          # proves the claims
stet release        # writes the site to site/dist
```

In site/src, `reading/` turns text into a log, `rules/` finds what happened, and `showing/` works out
words and geometry. None of those has any state. `source`, `session` and `cursor` hold the state, and
`views/` draws it.

- `reading/headings.stet` says which line is the heading, and `reading/units.stet` how units are spelled.
- `rules/definitions.stet` defines each kind of finding, and `rules/activity.stet` finds each once. To
  review the claims, start at `analyze` in `rules/analysis.stet`.
- A module's tests are beside it, and `page_tests/` tries each feature on the whole page. They build
  logs with `sketch` and read them with `examine`, which are in `testing/`. A page test can't put a
  picture on the clipboard, so test/paste.mjs tries that on the built site.

The page uses Stet's look, panes, data_table, uploads, icons, dialog, tabs, toasts and shortcuts. These
parts might have fitted, and were left out:

- **code_view and data_table, for the rows.** The rows are whole lines with brackets, a trace and
  notices of gaps among them. code_view has no margin to draw in, and the lines mustn't be split into
  cells or sorted.
- **CodeField, for pasting.** Its Tab and Enter change the indents, and a log's tabs are data.
- **zoomable, for the overview.** A drag there moves the rows, which are its close-up.
- **tooltips.** The only two hints are for the pointer, and a `title` gives them.
