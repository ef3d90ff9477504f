// Has the browser ask before the page is closed or reloaded with typing that isn't saved yet.
import router

// The browser asks for as long as this is drawn.
pub view Unsaved() {
  task ask {
    await router.ask_before_leaving("Leave, and lose what you were typing?")
  }
}

// A field whose text can't be judged until it's whole, so it's saved on Enter or on moving away.
pub view WholeField(text: Str, on.finish: Text, ...input) {
  var typed: Text? = none

  <input
    ...
    value={@typed else text}
    on.input={@typed = if value == text { none } else { value }}
    on.change={
      @typed = none
      on.finish(value)
    }
  />
  if @typed is not none { <Unsaved/> }
}
