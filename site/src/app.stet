import icons { Icon }
import ./samples { Sample }
import ./session
import ./views/sheet { Sheet }

view Page() {
  <div class="app">
    <header class="bar">
      <h1><Icon name={icons.refrigerator}/>"Fridge Log Checker"</h1>
      <div class="segmented" role="group" aria-label="Made-up logs">
        for sample in Sample.all {
          <button aria-pressed={session.sample == sample} on.click={session.open_sample(sample)}>
            {sample.label}
          </button>
        }
      </div>
    </header>
    <main class="desk"><Sheet/></main>
  </div>
}
