// Copying a link to an own night, and what's shown to someone who opens one.
import browser
import icons { Icon }
import router
import widgets/dialog
import ./copying { copy_and_say }
import ./leaving { leave_tonight_for }
import ./own { OwnNight }
import ./sending { fragment_for }
import ./state
import ./warnings { UnreadableWarning }
import ./wording { flaw_complaint, loud }

pub view CopyLink(night: OwnNight) {
  <button class="small" on.click={copy_link(night)}><Icon name={icons.link}/>"Copy a link"</button>
}

action copy_link(night: OwnNight) {
  skip if running

  path = router.url.cut('#').0.cut('?').0
  await copy_and_say("{window.origin}{path}#{fragment_for(night)}", "The link is copied.")
}

// The link stays in the address until it's answered, so a reload can fetch the words that it needs.
pub view Invitation() {
  live fragment = router.fragment()
  live offer = state.offer(@fragment)

  match @offer {
    :nothing => {}
    :unreadable => <Refusal reason="It can’t be read. Part of it may have been cut off."/>
    :flawed(flaw) => <Refusal reason={flaw_complaint(flaw)}/>
    :night(night) => <Question night={night} key={@fragment}/>
  }
}

fn put_link_away() { router.replace("/") }

view Question(night: OwnNight) {
  action accept() {
    skip if running

    if await leave_tonight_for(night) { put_link_away() }
  }

  <dialog.AlertDialog
    class="invitation"
    aria-labelledby="invitation-title"
    on.close={put_link_away()}
  >
    <h2 id="invitation-title" tabindex="-1" autofocus>"Someone sent you a night"</h2>
    <p>
      "The worry is "<strong class="worry">{loud(night.plan.nag)}</strong>
      ", and the dream is "<strong class="dream">{loud(night.plan.dream)}</strong>"."
    </p>
    if state.is_unreadable { <UnreadableWarning/> }
    <footer>
      <button on.click={put_link_away()}>"No thanks"</button>
      <button class="primary" on.click={accept()}>"Play this night"</button>
    </footer>
  </dialog.AlertDialog>
}

view Refusal(reason: Str) {
  <dialog.AlertDialog
    class="invitation"
    aria-labelledby="invitation-title"
    on.close={put_link_away()}
  >
    <h2 id="invitation-title" tabindex="-1" autofocus>"This link won’t open"</h2>
    <p>{reason}</p>
    <footer><button class="primary" on.click={put_link_away()}>"Back to bed"</button></footer>
  </dialog.AlertDialog>
}
