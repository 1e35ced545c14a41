import uploads
import extra/panes { Pane, Panes }
import widgets/shortcuts { Command }
import widgets/toasts
import ./cursor
import ./views/bar { Bar }
import ./views/findings { Findings }
import ./views/intake { IntakeDialog }
import ./views/overview { Overview }
import ./views/sheet { Sheet }

type Move = next | previous

const commands = [
  Command { id: Move.next, label: "Next spell to explain", keys: "n" },
  Command { id: Move.previous, label: "Previous spell to explain", keys: "p" },
]

const desk = [Pane { label: "Findings", size: 400, least: 280 }, Pane { label: "Rows", least: 320 }]

const stacked_desk = [
  Pane { label: "Findings", size: 270, least: 90 },
  Pane { label: "Rows", least: 120 },
]

// This matches the media queries in the style sheets.
const narrow_screen = "(max-width: 760px)"

var is_narrow = Window.matches_media(narrow_screen)

task follow_window {
  loop {
    await Window.wait_for(["resize"])
    @is_narrow = Window.matches_media(narrow_screen)
  }
}

view Page() {
  var listener = shortcuts.Listener()

  <div
    on.keydown={match @listener.press(event, commands) else return {
      :next => cursor.go_to_next()
      :previous => cursor.go_to_previous()
    }}
    on.paste={intake.take_paste(event)}
  >
    <uploads.DropZone class="app" on.files={intake.take_files(value)}>
      // This hears a paste before the drop zone does, which takes any that has a file in it.
      <div style.display="contents" on.paste={intake.take_text_over_picture(event)}>
        <Bar/>
        <Overview/>
        <main class="desk">
          <Panes panes={if @is_narrow { stacked_desk } else { desk }} is_stacked={@is_narrow}>
            view pane(index) {
              if index == 0 { <Findings/> } else { <Sheet/> }
            }
          </Panes>
        </main>
      </div>
    </uploads.DropZone>
    <IntakeDialog/>
    <toasts.ToastList/>
  </div>
}
