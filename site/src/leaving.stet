// What happens before tonight is left for another night.
import widgets/dialog
import widgets/toasts
import ./own { OwnNight }
import ./state

// Asks first, if there's a chain to lose.
pub fn may_leave_tonight() -> Bool {
  is_over = state.outlook is :asleep | :cut_off
  if is_over or state.night.chain.is_empty() { return true }
  await dialog.confirm(
    "Give up on tonight?",
    detail: "Your chain will be forgotten.",
    accept: "Give up",
    decline: "Keep drifting",
  )
}

// Returns whether the night began.
pub fn leave_tonight_for(night: OwnNight) -> Bool {
  leaving = state.played.title
  if not await may_leave_tonight() { return false }
  if state.begin_own_night(leaving, night) { return true }
  toasts.show("Another tab has just begun a different night. Try again to leave that one.")
  false
}
