// Which of the form's steps is showing.
import ./state

pub table Step | title: Str {
  shareholders | "Shareholders"
  people       | "People"
  declaration  | "Declaration"
}

pub var step: Step = if state.finished_on is none { :shareholders } else { :declaration }

pub fn show(next: Step) { @step = next }

// Shows a step, with the focus on the element that has this id.
pub fn go_to(next: Step, id: Str) {
  @step = next
  Window.focus(id)
}

pub fn continue_to(next: Step) {
  go_to(next, "step-title")
  Window.scroll_to("top")
}
