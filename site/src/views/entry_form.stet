// The form in which a shareholder or a role is typed.
import text_search
import widgets/combobox
import ../entries { Entry, Target }
import ../rules/spelling { is_filled_in }
import ../rules/structure { Refusal }
import ../state

// `hint` is shown while there's nothing else to say.
pub data Words {
  title: Text,
  detail_label: Text,
  detail_example: Text? = none,
  hint: Text,
  close: Text,
}

// `known_names` are suggested as the name is typed, and the children go above the fields.
pub view EntryForm(
  target: Target,
  entry: Entry,
  words: Words,
  known_names: [Text],
  children: view(),
  on.close,
) {
  live tag = target.tag()
  live suggestions = known_names.filter(name => text_search.contains(name, entry.name))

  fn close() {
    entries.close(target)
    on.close()
  }

  fn submit() {
    match entries.submit(target) {
      :wants_name => Window.focus("new-name-{@tag}")
      :wants_detail => Window.focus("new-detail-{@tag}")
      :done => close()
    }
  }

  fn pick(name: Text) {
    entries.set(target, Entry { ..entry, name })
    Window.focus("new-detail-{@tag}")
  }

  <form
    class="entry"
    class.for-role={target is :role(_)}
    aria-label={words.title}
    on.submit={submit()}
  >
    children()
    <div class="entry-fields">
      <div>
        <label for="new-name-{@tag}">
          if entry.kind == :person { "Full name" } else { "Company name" }
        </label>
        <combobox.Combobox
          id="new-name-{@tag}"
          autofocus
          text={entry.name}
          options={@suggestions}
          no_options=""
          on.input={entries.set(target, Entry { ..entry, name: value })}
          on.pick={pick(value)}
        >
          view row(name) { {name} }
        </combobox.Combobox>
      </div>
      <div>
        <label for="new-detail-{@tag}">{words.detail_label}</label>
        <input
          id="new-detail-{@tag}"
          autocomplete="off"
          placeholder={words.detail_example}
          value={entry.detail}
          on.input={entries.set(target, Entry { ..entry, detail: value })}
        />
      </div>
    </div>
    if entry.problem is some(problem) {
      <small class="danger" role="alert">{problem}</small>
    } else if is_filled_in(entry.name) and state.form.structure.find(entry.name) is some(id) {
      known = state.form.structure.party(id)
      if known.kind == entry.kind {
        <small class="primary">
          "{known.name} is already in the form, and counts as the same {known.kind.name}."
        </small>
      } else if target is :role(_) {
        <small class="danger">{Refusal.not_a_person.advice}</small>
      } else {
        <small class="danger">{structure.name_taken_by(known.kind).advice}</small>
      }
    } else {
      <small class="muted">{words.hint}</small>
    }
    <div class="row">
      <button class="primary small">"Add"</button>
      <button type="button" class="ghost small" on.click={close()}>{words.close}</button>
    </div>
  </form>
}
