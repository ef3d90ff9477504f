// Undo and Redo, and replacing the form with an example or a blank one.
import icons { Icon }
import widgets/dialog
import widgets/menus
import ../entries
import ../navigation
import ../rules/application { Application }
import ../rules/examples { Example }
import ../state

live example_forms = Example.all.map(example => (example, example.application()))
live untouched_example = @example_forms.first_where(((_, form)) => form == state.form)?.0

action replace_form(next: Application) {
  skip if running

  if @untouched_example is none and state.form != Application() {
    detail =
      "All that you've entered will be cleared. Undo can bring it back until you leave the page."
    if not await dialog.confirm(
      "Replace this form?",
      detail: detail,
      accept: "Replace",
      is_destructive: true,
    ) {
      return
    }
  }

  state.change((edit it) => it = next)
  entries.close_all()
  if next == Application() { navigation.go_to(:shareholders, "business-name") }
}

pub view Toolbar() {
  <div class="row screen-only">
    <button
      class="ghost icon"
      aria-label="Undo"
      title="Undo"
      disabled={not state.can_undo}
      on.click={state.step_back()}
    >
      <Icon name={icons.undo_2}/>
    </button>
    <button
      class="ghost icon"
      aria-label="Redo"
      title="Redo"
      disabled={not state.can_redo}
      on.click={state.step_forward()}
    >
      <Icon name={icons.redo_2}/>
    </button>
    <menus.Menu class="ghost">
      view label() { "Examples" <Icon name={icons.chevron_down}/> }
      for example in Example.all {
        <menus.MenuItem on.click={replace_form(example.application())}>
          {example.title}
        </menus.MenuItem>
      }
    </menus.Menu>
    <button class="ghost" on.click={replace_form(Application())}>"New form"</button>
  </div>
}

pub view ExampleBanner() {
  example = @untouched_example else return

  <div class="banner screen-only">
    <p><strong>"This is an example. "</strong>{example.lesson}</p>
    <button class="small" on.click={replace_form(Application())}>"Start your own"</button>
  </div>
}
