// Undo and Redo never send him home. "Send him home" takes the focus as it appears, and would get
// their next press, so it doesn't take it from them or because of them.
import browser
import ./commands { Command }

// The buttons for Undo and Redo, which last as long as the page.
var retracing_buttons: List<HTMLElement> = []

// A button that has just taken its last step is disabled, and may have lost the focus already.
var has_just_retraced = false

fn retraces(command: Command) -> Bool { command is :undo | :redo }

pub fn note_button(command: Command, button: HTMLElement) {
  if retraces(command) { @retracing_buttons.push(button) }
}

pub fn note_run(command: Command) { @has_just_retraced = retraces(command) }

pub fn may_be_taken() -> Bool {
  not @has_just_retraced and not @retracing_buttons.any(button => button.matches(":focus"))
}
