import widgets/dialog
import ./asking

// A click outside doesn't close it, since that would lose what has been typed.
pub view Frame(title: Str, children: view()) {
  <dialog.AlertDialog role="dialog" aria-label={title} on.close={asking.close()}>
    <h2>{title}</h2>
    children()
  </dialog.AlertDialog>
}

pub view Buttons(accept: Str, is_ready: Bool = true, on.cancel) {
  fn cancel() {
    on.cancel()
    asking.close()
  }

  <footer>
    <button type="button" on.click={cancel()}>"Cancel"</button>
    <button class="primary" disabled={not is_ready}>{accept}</button>
  </footer>
}
