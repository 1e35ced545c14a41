// The bar along the top, which chooses the log and copies the report.
import icons { Icon }
import widgets/toasts
import ../samples { Sample }
import ../session
import ../source
import ./help { Help }
import ./intake

action copy_report() {
  skip if running

  if await Clipboard.write(session.report()) {
    toasts.show("The report is copied.", kind: :success)
  } else {
    toasts.show("This browser wouldn't copy the report.", kind: :error)
  }
}

pub view Bar() {
  var shows_help = false

  <header class="bar">
    <h1><Icon name={icons.refrigerator}/>"Fridge Log Checker"</h1>
    <button class="primary" on.click={intake.ask_for_log()}>
      <Icon name={icons.clipboard_paste}/>"Paste a log"
    </button>
    <div class="segmented" role="group" aria-label="Logs">
      if source.own is some(own) {
        <button aria-pressed={source.sample is none} on.click={source.show_own()}>
          <span class="log-name">{own.name}</span>
        </button>
      }
      for sample in Sample.all {
        <button aria-pressed={source.sample == sample} on.click={source.show_sample(sample)}>
          {sample.label}
        </button>
      }
    </div>
    <div class="tools">
      <button class="ghost" aria-label="Copy report" on.click={copy_report()}>
        <Icon name={icons.clipboard_list}/><span class="wide-only">"Copy report"</span>
      </button>
      <button class="ghost" aria-label="How it decides" on.click={@shows_help = true}>
        <Icon name={icons.info}/><span class="wide-only">"How it decides"</span>
      </button>
    </div>
  </header>
  if @shows_help { <Help on.close={@shows_help = false}/> }
}
