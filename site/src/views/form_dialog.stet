// The frame that every form shares.
import widgets/dialog
import ../dialogs

// A click outside doesn't close it, so a stray tap can't throw away what has been typed.
pub view FormDialog(title: Str, problem: Str?, children: view(), on.submit) {
  <dialog.AlertDialog aria-label={title} class="form-dialog" on.close={dialogs.close()}>
    <form on.submit={on.submit()}>
      <h2>{title}</h2>
      children()
      if problem is some(message) { <p class="alert danger" role="alert">{message}</p> }
      <footer>
        <button type="button" on.click={dialogs.close()}>"Cancel"</button>
        <button class="primary">"Save"</button>
      </footer>
    </form>
  </dialog.AlertDialog>
}
