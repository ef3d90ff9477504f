// Adding a shareholder to a company.
import icons { Icon }
import ../entries { Entry }
import ../rules/ownership { Company }
import ../rules/structure { Kind }
import ../state
import ./entry_form { EntryForm, Words }

pub view NewShareholder(company: Company) {
  if entries.open.get(:shareholder_of(company.id)) is some(entry) {
    <ShareholderForm company={company} entry={entry}/>
  } else {
    <div class="row">
      for kind in Kind.all {
        <button
          id="add-{kind.name}-{company.id}"
          class="small"
          aria-label="Add a {kind.name} to {company.name}"
          on.click={entries.set(:shareholder_of(company.id), Entry { kind })}
        >
          <Icon name={icons.plus}/>"Add a {kind.name}"
        </button>
      }
    </div>
  }
}

view ShareholderForm(company: Company, entry: Entry) {
  live words = Words {
    title: "New shareholder of {company.name}",
    detail_label: "Stake",
    detail_example: "25% or 1/3",
    hint: "A stake can be a percentage, a fraction, or shares such as 250 of 1,000.",
    close: if entry.is_blank() { "Done" } else { "Cancel" },
  }

  <EntryForm
    target={:shareholder_of(company.id)}
    entry={entry}
    words={@words}
    known_names={state.form.structure.candidates(company.id, entry.kind)}
    on.close={Window.focus("add-{entry.kind.name}-{company.id}")}
  >
    <KindPicker
      kind={entry.kind}
      on.pick={entries.set(:shareholder_of(company.id), Entry { ..entry, kind: value })}
    />
  </EntryForm>
}

pub view KindPicker(kind: Kind, on.pick: Kind) {
  <div class="segmented" role="group" aria-label="Kind of shareholder">
    <button type="button" aria-pressed={kind == :person} on.click={on.pick(:person)}>
      <Icon name={icons.user}/>"Person"
    </button>
    <button type="button" aria-pressed={kind == :company} on.click={on.pick(:company)}>
      <Icon name={icons.building_2}/>"Company"
    </button>
  </div>
}
