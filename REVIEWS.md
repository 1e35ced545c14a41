# Reviews

## 2027-01-08, of b4482d7

Six bugs. Five are in reading the text, and the first two can give a warm fridge a green headline.
No proved rule was seen to fail.

### What was tried

All of it was on the built page, in Chromium.

- 400 generated logs, with bad and missing rows, against a separate model of README.md's rules at the
  starting thresholds. The spells, fading, headline, rhythm and counts of runs, defrosts and failed
  starts all agreed. Only one log had short cycling. 400 more, with damaged text, caused no panic.
- Comments, titles and extra columns that resemble a heading; units; line endings; odd characters; a
  log pasted twice over, or newest first; and each of README.md's "Limits that remain".
- Pasting twice, Undo, reloading, two tabs, a log too large to save, odd thresholds, and jumping to
  rows among many gaps.
- Size. 259,200 rows took 7 s to open. A noisy log of 60,480 rows with 4,827 spells took 15 s, and
  9 s to move a threshold.

Below, **the log** is the heading `time,temp_c,power_w,door` and rows 2–61, 2 minutes apart from
`2027-01-04 10:00`, at `4.0,2,closed`. Rows 12–21 draw 110 W, and rows 42–61 are at 12.0 °C. As it
stands, it rightly gets "1 warm spell needs explaining".

### Bugs, worst first

**1. A comment or a title is taken for a heading, and can hide a warm spell.** README.md says that
lines that begin with `# ` are passed over, as are titles above the heading. So each of these should
still get "1 warm spell needs explaining", as it does with `# checked door seal` or `Fridge log`.

- Before row 42, add `# checked door seal, moved temp probe, power ok, back tomorrow`. The headline is
  a **green** "No warm spells in these rows", and all 20 warm rows are unreadable. The same happens with
  `# visited, all fine, reset kWh meter, left again`.
- Put every row at 2 W, and replace the heading with
  `# Started on time, power from wall socket, temp probe on top shelf, door switch taped on`. The watts
  are read as degrees. The headline is **green**, with "60 rows read, 0 unreadable", and the only
  warning is that no run was found.
- Put that comment above the log's heading. The log is refused: "Row 62: reordered heading".
- Put `Fridge log: time, temperature, power, door, every 2 minutes` above the heading. The log is
  refused: "Row 62: not a whole row".

**2. The units in a heading with three names are ignored.** README.md says that such rows are read in
the usual order, and that the scale is the one that the temperature's heading names.

- Use the heading `time,temp_c,power_w,switch`, with every row at 30.0. That's one long spell at
  30 °C. The page reads °F, gives a **green** headline, and warns that "No scale was found in the log".
- Use `time,temp_c,power (kW),switch`, with the powers in kW, no warm rows, and row 30 at `0.75`.
  With `door` for `switch`, that's a run and a failed start. The page finds neither, and is **green**,
  with the warning that no run was found.

**3. Another column with "time" or "date" in its name displaces the time.** README.md says that the
four may be "in any order, among other columns", so each of these should be read as the log is.

- Use `run time,timestamp,temp_c,power_w,door`, where the first column is the compressor's running
  total, from `0:00` to `0:20`. That column is read as the clock, and nothing says so. The log spans
  "Day 1, 00:00 to Day 1, 00:20", the compressor ran for "100% of known time", and the spell lasts "at
  least 0 s" and loses its suspect. The warning blames a stopped clock.
- Use `timestamp,temp_c,power_w,door,validated` with `yes` in the last column, or
  `uptime,time,temp_c,power_w,door` with a count in the first. The log is refused: "Row 61: not a whole
  row", though every row is whole. With `checked` for `validated`, it's read.

**4. Kilowatts, spelled out, are read as watts.** Use `time,temp_c,power (kilowatts),door`, with the
rows of the second case in 2. It should be read as `power (kW)` is, or refused. The page finds no run
and no failed start, and is green. It does warn that no run was found, and to check for watts.

**5. With spaces between the columns, a time without a date has to come first.** Use
`temp time power door` with rows such as `4.0 10:00 2 closed`, or `id time temp power door` with
`2 10:00 4.0 2 closed`. README.md allows spaces, any order and no dates. Both are refused: "Row 61: not
a whole row". The first is read if it has commas.

**6. A threshold in watts loses its fraction.** Type 110.5 in "Running from". The field and the report
say 110.5 W, so the log should have no run. Rows 12–21, at 110 W, are still one.

### For the owner to decide

Each was seen, and could mislead a technician. These follow README.md, or it's silent on them:

- **A failed start long after a spell is blamed for it.** Of rows 2–151 at 2 W, rows 42–61 are warm,
  and the suspect is the thermostat. Add 750 W in row 140, over 2½ h after it recovered, and the only
  suspect is "Start relay or compressor". Should a spike count once the spell is over?
- **A stall that lasts two rows is a run.** Twelve draws of 750 W for 4 min, 20 min apart, with no
  other running, are "12 runs" under a green headline.
- **One bad row every 12 h hides a dead heater.** Three days with no defrost and six `ERR` rows are green.
- **The wrong probe may be read with no warning.** At 12 °C, `time,set temp,cabinet,power,door` and
  `time,cold room temp,evaporator temp,power,door` are both green. Should the page always name the
  columns that it read?
- **A log that's all within 4 January, written `01/04/2027`, is reported as "Thu 1 Apr",** with no warning.
- **A file with bare CR line endings is refused,** as "Row 1: not a whole row".
- **A log without dates that loses a whole day** has "0 unknown stretches".

These are under "Limits that remain", and no ticket has settled them:

- **A later heading that changes the scale isn't noticed.** After an hour under `temp_f`, two hours at
  15.0 under `temp_c` are green, with no warning.
- **A heading with two names is ignored.** Under `time,W,C,door`, a fridge at 12 °C and 2 W is green.
- **Rows lost from a short burst pass for a rest.** Five rows a minute apart, in a 10-minute log, and
  then a silence of 14 min, give no unknown time.
- **A stopped clock hides a door left open.** 131 open rows with one time are green, with the clock's warning.
- **The rhythm gives a cut-off run as if it were whole.** A run of 2 h with one `ERR` in the middle is
  "usually 56 min, longest 1 h". One of over 3½ h that reaches the last row leaves "longest 20 min".
- **Defrost to defrost may be too long.** A 10 h power cut makes 8 h into 18 h, and brings an overdue
  defrost. With rows 15 min apart, a missed defrost lengthens it too, though there's a warning of the step.

Earlier tickets settled these, and they're as README.md says: the headline stays green with any amount
of missing time (20 h of 25, or all of it), or with rows that run newest first; a cut is a rest if
there's no standby draw; one row may be a defrost; and a stuck probe is believed.

## 2027-01-08, second review, of a3c1b1b

Six more bugs, all in taking a log in or reading it. The first can give a warm fridge a green headline.
No proved rule was seen to fail. The code is the same as in the review above, so its findings stand,
and aren't repeated. **The log** is the one that it describes.

### What was tried

All of it was on the built page, in Chromium.

- 400 generated logs, with all the °C thresholds moved at random, against a separate model of README.md's
  rules. 139 had short cycling, 284 had a power cut, and every suspect came up. The faded spells, "What to
  check" and the rows under "In the whole log" all agreed. None of these logs had a stopped clock.
- Pasting from the browser's clipboard with the focus in different places, the dialog, and dropped files
  that were empty, cut short or in other encodings.
- Ways to name a unit or write a time, rows with a cell too many or too few, stray dates, and a change of rate.
- Sorting and filtering Events, pressing and dragging on the overview, and jumping among wrapped rows at
  four sizes of window. Nothing was wrong there, and Events opened in 0.5 s with 57,599 gaps.

### Bugs, worst first

**1. A scale that the log names is missed, even with all four columns named.** README.md says that the
scale is "the one that the temperature's heading or cells name, or a column of just the unit".

- Put every row of the log at 30.0, and in place of `temp_c` write `temp_c_avg`, `Temp C (fridge)` or
  `Temperature ℃` (the one character, U+2103). That's one long spell, as it is under `temp_c`. The page
  reads °F, gives a **green** headline, and warns that "No scale was found in the log". So it does under
  `time,temp,unit,power,door` with `C` in each row, though `°C` there is understood.
- Put every row at 38.0 but row 5 at 27.0, under `temp_f_avg`, `Temp F (fridge)` or `Temperature ℉`. That's
  a cold fridge, and green under `temp_f`. The page says "1 warm spell needs explaining", with no warning.

**2. Rows are refused if the clipboard also holds a picture.** Spreadsheets commonly copy cells as both.
(There's no spreadsheet here, so the clipboard was given the log as `text/plain`, and an `image/png`.)
Press Next, a made-up log's button, a tab or a row, and then Ctrl+V. The log should open, since README.md
says to paste "anywhere on the page". It doesn't, and an empty dialog says "image.png isn't UTF-8 text.
Open it in a spreadsheet, and paste its rows." The same paste works before anything has been pressed, and
in the dialog's box.

**3. With spaces between the columns, a name of two words has the log refused.** Write the log with spaces
for commas, under `Time Temp Power Door State`, `time fridge temp power draw door state` or
`time temp [C] power [W] door`. README.md allows spaces, and the columns are in their usual order. Each is
refused: "Row 61: not a whole row". The same rows are read with no heading, and under
`Time Temp Power Switch State`, which names less.

**4. A refusal gives the wrong reason unless the log has tabs.** Write `locked` for every `closed`. The
refusal should say "Row 61: can't read the door", and with tabs it does. With commas, semicolons or bars it
says "Row 61: not a whole row", though every row is whole. It says the same if every temperature is -127,
or the dates are like `04-Jan-2027`. So he isn't told which column to mend. The review above met this
wording in its bugs 1, 3 and 5, but here the refusal itself is right.

**5. Pasting a log again can lose its scale and its reversed door switch.** README.md says that it keeps
them. Give the log CR LF line endings, the heading `time,temp,power,door`, and 30.0 in every row. Paste it on
the page and choose °C, which highlights the spell. Then press "Paste a log", paste the same clipboard there,
and check it. The page is back to °F and **green**, with the warning about the guess. A reversed door switch
is lost in the same way. Pasting on the page both times keeps the scale.

**6. A file that's dropped on the "Paste a log" dialog isn't opened.** README.md says to drop a file on the
page, and with the dialog shut, that works. Open the dialog, and drop the log's file on its box. No log
opens, the box stays empty, and nothing says why.

### For the owner to decide

Each was seen. These follow README.md's rules, or it's silent on them. The first four matter most.

- **A logger that slows down loses all of its slower part.** Take 8 h of rows a minute apart, and then 4 h of
  rows 2 min apart with four runs and four failed starts. The page finds none of those, counts 119 unknown
  stretches, and is **green**. README.md's table calls for that, but it also says that "a change of rate may
  cost one unknown step". Moving "Rows are missing after" to 2 finds them all, and no warning suggests it.
  Likewise, a row every 1.5 s, timed to the second, makes every other step unknown, and no run is found.
- **How warm it got never stops a spell from fading.** One row of open door, and then 44 min at 35.0 °C, is
  "accounted for", and green.
- **Nor does the warm time add up.** Twelve spells of 44 min at 12.0 °C, each after one row of open door and
  parted by single rows at 5.7 °C, are green. That's 8 h 48 min of a 10 h log, with the compressor never off.
- **The warm rows may be just the ones that can't be read.** Add `,HIGH` to the log's warm rows, as an alarm
  might, and it's green with 20 unreadable rows. So is a 40 h log timed from `0:00:00` whose last 16 h are at
  12.0 °C, since no time from `24:00:00` on is read. Both say that some time couldn't be checked.
- **A letter can set the scale with no warning.** The log is green under `Temp Ch. F`, for a logger's sixth
  channel. It's also green under `time,temp,room temp,room unit,power,door` with `°F` in the room's column.
- **One job's thresholds carry over to the next.** With "Warm above" left at 15, the log is green after a
  reload. The only sign by the headline is the tab's "1 changed".
- **The 20 min run from a defrost's last row, and not from its end.** With rows 15 min apart, a defrost "of
  30 min" begins at 12:00, and a spell at 12:45. The page says "No open door or normal defrost in the 20 min
  before it got warm", and suspects the thermostat.
- **One low row splits a defrost in two.** With defrosts 8 h apart, and one row at 240 W in the middle of each,
  "Defrost to defrost" is "usually 16 min".
- **A last row that's cut short can pass for a recovery.** With the temperature in the last column, `12.0` cut
  to `1` gives "Back to 5.7 °C or below", and the spell's length loses its "at least".
- **Of two dropped files, the second is ignored** with no message. A cold day and a warm day are green.
- **A replaced log is gone after 10 s,** when Undo goes, even if what replaced it was a single row. After
  pasting three logs, pressing the older Undo loses the third with no way back.
- **In a window of 1180 px or less, an unreadable row's reason is hidden,** and no list or report has it.
- **The report doesn't say that the door switch was reversed,** so its openings contradict the rows it cites.
- **The report can be enormous.** A compressor that fails to start every 3 min for three days, with a noisy
  probe near 6.0 °C read every 10 s, gives 2,909 spells. Copying takes 18 s, and gives 45 MB.
