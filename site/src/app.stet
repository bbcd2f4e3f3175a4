import widgets/toasts
import ./bedroom { Bedroom }
import ./morning { Asleep }
import ./state
import ./thinking { Thinking }
import ./worries { Worries }

view Page() {
  <div class="page dark" id="top">
    <header class="masthead">
      <h1>"Drifting Off to Sleep"</h1>
      <p class="night-number">"Night {state.played.number}"</p>
    </header>
    if state.night.is_asleep() {
      <Asleep/>
    } else {
      <main class="awake">
        <div class="bedside"><Worries/><Bedroom/></div>
        <Thinking/>
      </main>
    }
    <toasts.ToastList/>
  </div>
}
