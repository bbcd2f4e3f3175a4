import ./bedroom { Bedroom }
import ./dreamscape { Dreamscape }
import ./state
import ./thinking { Thinking }
import ./worries { Worries }

view Page() {
  <div class="page dark">
    <header class="masthead">
      <h1>"Drifting Off to Sleep"</h1>
      <p class="night-number">"Night {state.played.number}"</p>
    </header>
    if state.night.is_asleep() {
      <main class="asleep"><Dreamscape game={state.played}/></main>
    } else {
      <main class="awake">
        <div class="bedside"><Worries/><Bedroom/></div>
        <Thinking/>
      </main>
    }
  </div>
}
