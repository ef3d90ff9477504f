// Undo and Redo, and replacing the form with an example or a blank one.
import icons { Icon }
import widgets/dialog
import widgets/menus
import ../entries
import ../navigation
import ../rules/application { Application }
import ../rules/examples { Example }
import ../rules/structure { business }
import ../state

live example_forms = Example.all.map(example => example.application())

live content = Application { ..state.form, number: 0 }

live has_own_work =
  entries.has_half_typed or (@content != Application() and not @example_forms.has(@content))

// An example is still one while it's being played with, until the business is given another name.
live current_example = @example_forms.find_where(
  form => form.structure.name(business) == state.form.structure.name(business)
)

action replace_form(next: Application) {
  skip if running

  if @has_own_work {
    detail = "All that you've entered will be cleared. Until you leave the page, Undo can bring back all but a half-typed shareholder or role."
    if not await dialog.confirm(
      "Replace this form?",
      detail: detail,
      accept: "Replace",
      is_destructive: true,
    ) {
      return
    }
  }

  state.change((edit it) => it = Application { ..next, number: it.number + 1 })
  if next == Application() { navigation.go_to(:shareholders, "business-name") }
}

pub view Toolbar() {
  <div class="row screen-only">
    <button
      class="ghost icon"
      aria-label="Undo"
      title="Undo"
      disabled={not state.can_undo}
      on.click={state.step_back()}
    >
      <Icon name={icons.undo_2}/>
    </button>
    <button
      class="ghost icon"
      aria-label="Redo"
      title="Redo"
      disabled={not state.can_redo}
      on.click={state.step_forward()}
    >
      <Icon name={icons.redo_2}/>
    </button>
    <menus.Menu class="ghost">
      view label() { "Examples" <Icon name={icons.chevron_down}/> }
      for example in Example.all {
        <menus.MenuItem on.click={replace_form(example.application())}>
          {example.title}
        </menus.MenuItem>
      }
    </menus.Menu>
    <button class="ghost" on.click={replace_form(Application())}>"New form"</button>
  </div>
}

pub view ExampleBanner() {
  at = @current_example else return
  is_changed = @example_forms[at].structure != state.form.structure
  remark = if is_changed {
    "Change whatever you like, and watch the shares follow."
  } else {
    Example.all[at].lesson
  }

  <div class="banner screen-only">
    <p><strong>"This is an example. "</strong>{remark}</p>
    <button class="small" on.click={replace_form(Application())}>"Start your own"</button>
  </div>
}
