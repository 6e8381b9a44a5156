// The frame and the buttons of a dialog that changes a saved value.
import widgets/dialog

// The children are its fields. The caller keeps the draft, and gives the form's `edits`, `key` and
// `on.submit`, which closes it once the save has worked.
pub view FormDialog(label: Str, heading: Str, children: view(), on.close, ...form) {
  <dialog.Dialog aria-label={label} on.close={on.close()}>
    <form ...>
      <h2>{heading}</h2>
      children()
      <footer>
        <button type="button" on.click={on.close()}>"Cancel"</button>
        <button class="primary">"Save"</button>
      </footer>
    </form>
  </dialog.Dialog>
}
