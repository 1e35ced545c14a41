// The bar along the top, which chooses the log.
import icons { Icon }
import ../samples { Sample }
import ../source
import ./intake

pub view Bar() {
  <header class="bar">
    <h1><Icon name={icons.refrigerator}/>"Fridge Log Checker"</h1>
    <button class="primary" on.click={intake.ask_for_log()}>
      <Icon name={icons.clipboard_paste}/>"Paste a log"
    </button>
    <div class="segmented" role="group" aria-label="Logs">
      if source.own is some(own) {
        <button aria-pressed={source.sample is none} on.click={source.show_own()}>
          <span class="log-name">{own.name}</span>
        </button>
      }
      for sample in Sample.all {
        <button aria-pressed={source.sample == sample} on.click={source.show_sample(sample)}>
          {sample.label}
        </button>
      }
    </div>
  </header>
}
