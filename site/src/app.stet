import widgets/dialog
import widgets/toasts
import ./bedroom { Bedroom }
import ./invitation { Invitation }
import ./masthead { Masthead }
import ./morning { Asleep }
import ./state
import ./thinking { Thinking }
import ./warnings { Outdated, UnreadableWarning }
import ./wishing { WishForm }
import ./worries { Worries }

// The page saves only to make a move or to begin a night, and the diary's claims cover those.
claim never uses Storage.set except [
  state.play,
  state.begin_fresh_night,
  state.begin_same_night,
  state.begin_own_night,
]

view Page() {
  <div class="page dark" id="top">
    if state.is_outdated { <Outdated/> } else { <Tonight/> }
    <Invitation/>
    <dialog.ConfirmDialog/>
    <toasts.ToastList/>
  </div>
}

view Tonight() {
  <Masthead/>
  if state.is_unreadable { <UnreadableWarning/> }
  if state.night.is_asleep() {
    <Asleep/>
  } else {
    <main class="awake">
      <div class="bedside"><Worries/><Bedroom/></div>
      <Thinking/>
    </main>
  }
  if wishing.is_wishing { <WishForm/> }
}
