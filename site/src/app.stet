import uploads
import extra/panes { Pane, Panes }
import widgets/shortcuts { Command }
import widgets/toasts
import ./cursor
import ./views/bar { Bar }
import ./views/findings { Findings }
import ./views/intake { IntakeDialog }
import ./views/overview { Overview }
import ./views/sheet { Sheet }

type Move = next | previous

const commands = [
  Command { id: Move.next, label: "Next spell to explain", keys: "n" },
  Command { id: Move.previous, label: "Previous spell to explain", keys: "p" },
]

const desk = [Pane { label: "Findings", size: 400, least: 280 }, Pane { label: "Rows", least: 320 }]

view Page() {
  var listener = shortcuts.Listener()

  <div
    on.keydown={match @listener.press(event, commands) else return {
      :next => cursor.go_to_next()
      :previous => cursor.go_to_previous()
    }}
    on.paste={
      if not event.in_text_field and not event.text.is_blank() { intake.take_text(event.text) }
    }
  >
    <uploads.DropZone class="app" on.files={intake.take_files(value)}>
      <Bar/>
      <Overview/>
      <main class="desk">
        <Panes panes={desk}>
          view pane(index) {
            if index == 0 { <Findings/> } else { <Sheet/> }
          }
        </Panes>
      </main>
    </uploads.DropZone>
    <IntakeDialog/>
    <toasts.ToastList/>
  </div>
}
