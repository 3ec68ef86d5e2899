// A dialog round a form, which keeps what's typed from being lost by a slip of the hand.
import form_state
import router
import widgets/dialog

// Escape closes it, but a click outside doesn't. `form_id` is the id of the form that's in it.
pub view FormDialog(form_id: Str, on.close, children: view(), ...dialog) {
  task guard_typing {
    run while form_state.is_dirty(form_id)

    await router.ask_before_leaving("Leave without saving?")
  }

  <dialog.AlertDialog role="dialog" on.close={on.close()} ...>children()</dialog.AlertDialog>
}
