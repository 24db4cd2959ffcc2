// Some fields save themselves only when they're left, and only if their text can be read. Back or a
// reload doesn't leave a field first, and a message at a field goes with its screen.
import router

// Draws nothing, but asks before the screen is left while `is_unsaved`.
pub view AskIfUnsaved(is_unsaved: Bool, what: Str) {
  task ask {
    run while is_unsaved

    await router.ask_before_leaving("{what} hasn't been saved. Leave anyway?")
  }
}
