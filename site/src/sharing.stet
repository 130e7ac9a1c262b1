// Sending a hill to a friend, and opening one that was sent.
import browser
import router
import widgets/toasts
import ./eye { Eye }
import ./hill { Hill }
import ./link { code_for, hill_from }

pub fn has_link() -> Bool { router.query("hill") is not none }

pub fn linked_hill() -> Hill? { hill_from(try router.query("hill")) }

// Once the player has moved on, a reload should bring back their survey and not the friend's hill.
pub fn forget_link() {
  if has_link() { router.replace("./") }
}

// The link is shown as well as copied, since some browsers refuse to copy.
pub view ShareButton(eye: Eye) {
  var shown: Text? = none

  fn share() {
    link = "{window.location.origin}{window.location.pathname}?hill={code_for(eye)}"
    @shown = link
    if await Clipboard.write(link) {
      toasts.show("The link to your hill is copied.", kind: :success)
    } else {
      toasts.show("This browser wouldn’t copy the link. You can copy it from the box.")
    }
  }

  <button on.click={await share()}>"Copy a link"</button>
  if @shown is some(link) {
    <input aria-label="The link to your hill" readonly value={link}/>
  }
}
