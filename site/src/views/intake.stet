// The ways that a log comes in: pasted anywhere, typed into a dialog, or read from a file.
import browser
import uploads
import widgets/dialog
import ../reading/lack { find_lack }
import ../reading/log { Log }
import ../session
import ../source { OwnLog }

const example = """
  time,temp,power,door
  2027-01-04 10:00,4.1,112,closed
  2027-01-04 10:02,4.3,2,open
  """

var is_open = false
var draft = ""
var problem = ""

// A log may have been saved under looser rules, and with no row read, it would get an all-clear.
task check_saved_log {
  reason = why_refused(session.log) else return
  @draft = source.text
  source.close_own()
  refuse(reason)
}

pub fn ask_for_log() { @is_open = true }

pub fn take_paste(event: TextEvent) {
  if not event.in_text_field and not event.text.is_blank() { take_text(event.text) }
}

// A spreadsheet copies a picture of its rows along with them.
pub fn take_text_over_picture(event: TextEvent) {
  if event.text.is_empty() or not event.files.all(file => is_picture(file)) { return }
  event.stop_propagation()
  take_paste(event)
}

fn is_picture(file: File) -> Bool { Files.content_type(file).starts_with("image/") }

// Text that's refused never replaces the log that's open, since it's often the wrong clipboard.
pub fn take_text(text: Str, name: Str = "Your log") {
  if why_refused(Log(text)) is some(reason) {
    @draft = text
    refuse(reason)
    return
  }

  source.open(OwnLog { name, text })
  @draft = ""
  close()
}

fn why_refused(log: Log) -> Text? {
  match find_lack(log) {
    some(:column(needed)) => "The heading has no {needed.name} column. Name that column “{needed.name}”, and check the log again."
    some(:only_energy(name)) => "“{name}” gives energy, and power is needed rather than energy. Add a column in watts, named “power”."
    none if log.readings.is_empty() => why_unread(log)
    none => none
  }
}

// The last line is the one to name, since the first may well be a title.
fn why_unread(log: Log) -> Text {
  advice = "No row could be read. Each should be like “{example.lines()[1]}”."
  for index, line in reverse log.lines {
    if line.content is :unreadable(reason) { return "{advice} Row {index + 1}: {reason.label}." }
  }

  advice
}

pub action take_files(files: List<File>) {
  restart if running

  file = files.first() else return
  match await Files.read_text(file) {
    some(text) => take_text(text, Files.name(file))
    none =>
      refuse("{Files.name(file)} isn't UTF-8 text. Open it in a spreadsheet, and paste its rows.")
  }
}

fn refuse(reason: Str) {
  @problem = reason
  @is_open = true
}

fn close() {
  @is_open = false
  @problem = ""
}

pub view IntakeDialog() {
  if @is_open {
    <dialog.Dialog class="intake" aria-label="Paste a log" on.close={close()}>
      <form on.submit={take_text(copy @draft)}>
        <h2>"Paste a log"</h2>
        <p class="muted">
          "One row to a line: time, temperature, watts and door. With a heading, the columns can "
          "be in any order. The log stays in this browser."
        </p>
        <textarea
          aria-label="Logger rows"
          autofocus
          wrap="off"
          spellcheck="false"
          placeholder={example}
          value={edit @draft}
          on.input={@problem = ""}
        ></textarea>
        if not @problem.is_empty() { <p class="alert danger" role="alert">{@problem}</p> }
        <footer>
          <uploads.FileButton multiple={false} on.files={take_files(value)}>
            "Open a file"
          </uploads.FileButton>
          <button type="button" on.click={close()}>"Cancel"</button>
          <button class="primary" disabled={@draft.is_blank()}>"Check this log"</button>
        </footer>
      </form>
    </dialog.Dialog>
  }
}
