import widgets/dialog
import widgets/toasts
import ./bedroom { Bedroom }
import ./masthead { Masthead }
import ./morning { Asleep }
import ./state
import ./thinking { Thinking }
import ./worries { Worries }

view Page() {
  <div class="page dark" id="top">
    <Masthead/>
    if state.night.is_asleep() {
      <Asleep/>
    } else {
      <main class="awake">
        <div class="bedside"><Worries/><Bedroom/></div>
        <Thinking/>
      </main>
    }
    <dialog.ConfirmDialog/>
    <toasts.ToastList/>
  </div>
}
