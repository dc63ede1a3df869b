// A dialog that asks why, for a ruling or an appeal.
import widgets/dialog
import ../../src/rows { Reason }

// `children` explains what will happen, and can hold further fields.
pub view ReasonDialog(
  title: Str,
  label: Str,
  accept: Str,
  on.accept: Reason,
  on.close,
  children: view(),
) {
  fn send(reason: Reason) { await on.accept(reason) }

  <dialog.Dialog aria-label={title} on.close={on.close()}>
    <h2>{title}</h2>
    <form
      on.submit={
        await send(form)
        await on.close()
      }
    >
      children()
      <div><label>{label} <textarea name="reason" required autofocus></textarea></label></div>
      <footer>
        <button type="button" on.click={on.close()}>"Cancel"</button>
        <button class="primary">{accept}</button>
      </footer>
    </form>
  </dialog.Dialog>
}
