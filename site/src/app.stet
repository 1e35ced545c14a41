import uploads
import widgets/toasts
import ./views/bar { Bar }
import ./views/intake { IntakeDialog }
import ./views/sheet { Sheet }

view Page() {
  <div
    on.paste={
      if not event.in_text_field and not event.text.is_blank() { intake.take_text(event.text) }
    }
  >
    <uploads.DropZone class="app" on.files={intake.take_files(value)}>
      <Bar/>
      <main class="desk"><Sheet/></main>
    </uploads.DropZone>
    <IntakeDialog/>
    <toasts.ToastList/>
  </div>
}
