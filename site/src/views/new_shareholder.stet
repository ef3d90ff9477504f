// Adding a shareholder to a company.
import icons { Icon }
import text_search
import widgets/combobox
import ../entries { Entry }
import ../rules/ownership { Company }
import ../rules/spelling { is_filled_in }
import ../rules/structure { Kind }
import ../state

pub view NewShareholder(company: Company) {
  if entries.open.get(company.id) is some(entry) {
    <EntryForm company={company} entry={entry}/>
  } else {
    <div class="row">
      for kind in Kind.all {
        <button
          id="add-{kind.name}-{company.id}"
          class="small"
          aria-label="Add a {kind.name} to {company.name}"
          on.click={entries.set(company.id, Entry { kind })}
        >
          <Icon name={icons.plus}/>"Add a {kind.name}"
        </button>
      }
    </div>
  }
}

view EntryForm(company: Company, entry: Entry) {
  live suggestions = state.form.structure.candidates(company.id, entry.kind)
    .filter(name => text_search.contains(name, entry.name))

  fn close() {
    entries.close(company.id)
    Window.focus("add-{entry.kind.name}-{company.id}")
  }

  fn submit() {
    match entries.submit(company.id) {
      :wants_name => Window.focus("new-name-{company.id}")
      :wants_stake => Window.focus("new-stake-{company.id}")
      :company_is_full => close()
    }
  }

  fn pick(name: Text) {
    entries.set(company.id, Entry { ..entry, name })
    Window.focus("new-stake-{company.id}")
  }

  <form class="entry" aria-label="New shareholder of {company.name}" on.submit={submit()}>
    <KindPicker
      kind={entry.kind}
      on.pick={entries.set(company.id, Entry { ..entry, kind: value })}
    />
    <div class="entry-fields">
      <div>
        <label for="new-name-{company.id}">
          if entry.kind == :person { "Full name" } else { "Company name" }
        </label>
        <combobox.Combobox
          id="new-name-{company.id}"
          autofocus
          text={entry.name}
          options={@suggestions}
          no_options=""
          on.input={entries.set(company.id, Entry { ..entry, name: value })}
          on.pick={pick(value)}
        >
          view row(name) { {name} }
        </combobox.Combobox>
      </div>
      <div>
        <label for="new-stake-{company.id}">"Stake"</label>
        <input
          id="new-stake-{company.id}"
          autocomplete="off"
          placeholder="25% or 1/3"
          value={entry.stake}
          on.input={entries.set(company.id, Entry { ..entry, stake: value })}
        />
      </div>
    </div>
    if entry.problem is some(problem) {
      <small class="danger" role="alert">{problem}</small>
    } else if is_filled_in(entry.name) and state.form.structure.find(entry.name) is some(id) {
      known = state.form.structure.party(id)
      if known.kind == entry.kind {
        <small class="primary">
          "{known.name} is already in the form, and counts as the same {known.kind.name}."
        </small>
      } else {
        <small class="danger">{structure.name_taken_by(known.kind).advice}</small>
      }
    } else {
      <small class="muted">
        "A stake can be a percentage, a fraction, or shares such as 250 of 1,000."
      </small>
    }
    <div class="row">
      <button class="primary small">"Add"</button>
      <button type="button" class="ghost small" on.click={close()}>
        if entry.is_blank() { "Done" } else { "Cancel" }
      </button>
    </div>
  </form>
}

pub view KindPicker(kind: Kind, on.pick: Kind) {
  <div class="segmented" role="group" aria-label="Kind of shareholder">
    <button type="button" aria-pressed={kind == :person} on.click={on.pick(:person)}>
      <Icon name={icons.user}/>"Person"
    </button>
    <button type="button" aria-pressed={kind == :company} on.click={on.pick(:company)}>
      <Icon name={icons.building_2}/>"Company"
    </button>
  </div>
}
