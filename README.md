# Fridge Log Checker

A web page for a service technician whose customer's fridge "sometimes gets warm". Paste a logger's
rows, and it brackets the compressor runs, defrosts and failed starts in the margin. Warm spells that
an open door or a defrost accounts for fade back. The rest stay highlighted, with their evidence.

It has no server, and the log never leaves the browser. It's written in Stet, whose pages are
experimental, and has only been tried in Chromium.

    stet run --watch    # serves it at http://127.0.0.1:8080
    stet test           # needs Node 22.15 or later, and Chromium
    stet prove
    stet release        # writes the site to site/dist

## Using it

- **Paste a log** anywhere on the page, or drop a file on it. Three made-up logs come with it: a
  healthy fridge, one with a bad start relay, and one with a dead defrost heater.
- **N** and **P** go to the next and the previous spell that needs explaining. Press a finding's row
  numbers to mark those rows, or drag along the overview to go anywhere.
- **Thresholds** marks the log up again as you move them. **Events** sorts and filters every run,
  rest and defrost. **Copy report** gives the findings as text.
- The browser remembers the thresholds and the latest log.

A row is a time, a temperature, watts and a door state, such as `2027-01-04 10:02,4.3,2,open`.
Commas, semicolons, tabs, bars or spaces may separate them. If a heading names all four, they can be
in any order, among other columns. Dates may be ISO, day first, month first, Unix times or left out.
Blank lines, and those that begin with `# `, are passed over.

**Only one column is read for each measurement: the first that fits.** A name fits the temperature if
it has `temp` or `°` in it, the power if it has `power`, `watt`, `draw`, `(W)` or `(kW)`, and the door
if it has `door`. One with `room` or `ambient` never fits. If several fit, a warning by the headline
and in the report names the one that was read and those passed over. To have another read, rename
those before it to something that doesn't fit, as in `time,skip,fridge temp,power,door`, and paste the
log again.

## How it decides

These are the starting thresholds, and each can be moved.

| Finding | Rule |
|-|-|
| Warm spell | From the first row above 6.0 °C (43 °F) until it's 0.3 degrees below that |
| Accounted for | It began within 20 min of an open door or a defrost, spent at most 45 min warm without either, and touches no unknown time |
| Door left open | An opening of over 60 min of known time. It's no cause, and the warm time during it counts toward those 45 min, even in a defrost. It gives its name to a highlighted spell that began during it or within 20 min after |
| Run | 50 W or more for over 3 min. One of over 3 h is evidence |
| Failed start | A shorter draw, or a single row, that reaches 300 W between two resting rows |
| Defrost | 250 to 600 W for at least 10 min. One of over an hour excuses nothing |
| Skipped defrost | Over 14 h of unbroken log without one |
| Unknown time | An unreadable line, a clock that goes back, or a silence of over 1.5 times the logger's usual step. Over 20 min is always unknown |

Some things follow that may surprise you.

- One bad cell makes its whole row unreadable. One such row keeps a spell highlighted, restarts the
  count toward a skipped defrost, and splits a run in two.
- In judging whether a door was left open, an opening lasts until a row shows the door shut. Unknown
  time adds nothing to it, but doesn't start it afresh, though Events lists the part on each side.
- Unreadable lines before the first readable row are one unknown stretch, and those after the last
  are another. Their length isn't guessed: the page counts their rows, a total that includes them
  says "at least", and the overview marks that end, though not to scale. A heading, and whatever is
  above it if no readable row is, doesn't count as unreadable. A title with no heading below it does.
- A defrost is known only by its heater's draw, so a fridge without a heater seems to skip them all.
- Temperatures are rounded to a tenth, and time zones are ignored. A log without dates can't show
  that a whole day is missing.

## The rules that it keeps

**The pasted text is never altered.** It's proved that the log's lines, joined up again, are the text
that came in. That the page draws those lines as they are is tested. (The browser itself turns CR LF
into LF in the dialog's text box, and drops a file's byte-order mark.)

**Every finding points to the exact rows behind it.** It's proved that each reading has the
measurements read from its own line, that every row of a run, a failed start, a defrost or a door
opening has the power or door state for it, and that no piece of evidence is without rows. Choosing a
spell's evidence, telling a run from a spike, and the row numbers on the page are only tested.

**Unknown time never passes for a resting compressor or a skipped defrost.** It's proved that neither
has an unreadable line in it, a clock that goes back, or a step longer than the threshold allows, and
that a skipped defrost's rows are too close together for a defrost to fit between two of them. It's
also proved that a failed start has a resting row on each side, with no unknown time between. Working
out the logger's usual step is only tested.

**Every unreadable line is in an unknown stretch.** That's proved of the list of stretches, for any
log with a readable row. Where each stretch begins and ends, and that the page and the report show
them all, is only tested.

**No warm spell fades without a reason.** It's proved that every warm reading is in a spell, and that
a spell is only judged accounted for if it follows an opening that keeps within the threshold or one
of the defrosts that were found, recovers in time counting any time with the door left open, and is
fully logged from the row before it to the row after. That such a spell does fade is only tested, as
is the title of one that doesn't.

So the proofs mostly say that what's found is really there. That every run, defrost and failed start
is found is only tested, as are the choice of columns, the reading of cells, the warnings, the
lengths, the drawings and the controls. The proofs are about calls that return, and don't rule out a
panic.

## The code

In site/src, `reading/` turns text into a log, `rules/` finds what happened, and `showing/` works out
words and geometry. None of those has any state. `source`, `session` and `cursor` hold the state, and
`views/` draws it.

It uses Stet's look, panes, data_table, uploads, icons, dialog, tabs, toasts and shortcuts. These
parts might have fitted, and were left out:

- **code_view and data_table, for the rows.** The rows are whole lines with brackets, a trace and
  notices of gaps among them. code_view has no margin to draw in, and the lines mustn't be split into
  cells or sorted.
- **CodeField, for pasting.** Its Tab and Enter change the indents, and a log's tabs are data.
- **zoomable, for the overview.** A drag there moves the rows, which are its close-up.
- **tooltips.** The only two hints are for the pointer, and a `title` gives them.
