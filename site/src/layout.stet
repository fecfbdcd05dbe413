// What all the screens share, whether or not someone is signed in.
import icons { Icon }
import widgets/dialog
import widgets/toasts
import ./sign_in { SignInAgain }

// Goes around every screen.
pub view Layout(children: view()) {
  <title>"One Sweep"</title>
  if Server.session_ended { <SignInAgain/> }

  // An invisible screen keeps its typing and its scroll position.
  <div class.signed-out={Server.session_ended}>
    children()
    <dialog.ConfirmDialog/>
    <toasts.ToastList/>
  </div>

  // The last title wins, and the screen's may be private.
  if Server.session_ended { <title>"Sign in again"</title> }
}

// The layout for the screens that need no account.
pub view Entrance(children: view()) in Layout { <Doorway>children()</Doorway> }

pub view Doorway(children: view()) {
  <main class="doorway">
    <hgroup>
      <Icon name={icons.scan_search}/>
      <p class="wordmark">"One Sweep"</p>
      <p class="muted">"Lost property, searched one place at a time."</p>
    </hgroup>
    children()
  </main>
}

// An input and its label. If what's typed is refused, Stet puts the reason after the label, inside
// the div.
pub view Field(label: Str, ...input) {<div><label>{label} <input .../></label></div>}
