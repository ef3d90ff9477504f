// Naming the people who have a role.
import avatar { Avatar }
import icons { Icon }
import text_search
import widgets/combobox
import ../entries { RoleEntry }
import ../rules/spelling { is_filled_in }
import ../rules/structure { Refusal, Role, RoleKind }
import ../rules/wording
import ../state
import ./corrections { CorrectionDialog, Doubt }

pub view Roles() {
  listed = state.form.structure

  <RoleSection kind={:other_control} invitation="Name someone who controls it">
    "Does anyone control the business in another way, such as by a veto or the right to appoint its board?"
  </RoleSection>
  if state.declared.needs_manager() {
    invitation = if listed.manager() is none {
      "Name a senior manager"
    } else {
      "Name another manager instead"
    }
    <RoleSection kind={:senior_manager} invitation={invitation}>
      "Nobody else qualifies by ownership or control, so we need the details of one senior manager."
    </RoleSection>
  } else if listed.manager() is not none or entries.open_roles.has(:senior_manager) {
    <RoleSection kind={:senior_manager} invitation={none}>
      "Someone qualifies by ownership or control, so no manager is needed. This entry is kept in case that changes, but isn't declared."
    </RoleSection>
  }
  for (first, second) in corrections.doubts
      if listed.has_role(first) or listed.has_role(second)
      key (first, second) {
    <Doubt first={first} second={second}/>
  }
}

view RoleSection(kind: RoleKind, invitation: Str?, children: view()) {
  title = wording.for_role(kind).title

  <section id="roles-{kind.name}" class="panel roles" tabindex="-1" aria-label={title}>
    <h3>{title}</h3>
    <p class="muted">children()</p>
    for role in state.form.structure.roles if role.kind == kind {
      <RoleRow key={role.person} role={role}/>
    }
    if entries.open_roles.get(kind) is some(entry) {
      <RoleForm kind={kind} entry={entry}/>
    } else if invitation is some(words) {
      <div class="row">
        <button id="add-{kind.name}" class="small" on.click={entries.set_role(kind, RoleEntry {})}>
          <Icon name={icons.plus}/>{words}
        </button>
      </div>
    }
  </section>
}

view RoleRow(role: Role) {
  var is_correcting = false
  live name = state.form.structure.name(role.person)
  live words = wording.for_role(role.kind)
  live is_undescribed = state.declared.undescribed().has(role)

  fn describe(typed: Text) {
    id = role.id
    state.change(it => it.structure.describe(id, typed), field: "role {id}")
  }

  fn remove() {
    id = role.id
    state.change(it => it.remove_role(id))
  }

  <div class="role">
    <header>
      <Avatar name={@name}/>
      <strong>{@name}</strong>
      <button
        class="ghost icon"
        aria-label="Correct {@name} in {@words.title}"
        on.click={@is_correcting = true}
      >
        <Icon name={icons.pencil}/>
      </button>
      <button
        class="ghost icon"
        aria-label="Remove {@name} from {@words.title}"
        on.click={remove()}
      >
        <Icon name={icons.x}/>
      </button>
    </header>
    <label>
      {@words.label}
      <input
        id="role-{role.id}"
        aria-label="{@words.label} of {@name}"
        aria-invalid={@is_undescribed}
        autocomplete="off"
        value={role.description}
        on.input={describe(value)}
      />
      if @is_undescribed { <small class="danger">{@words.advice}</small> }
    </label>
    if @is_correcting {
      <CorrectionDialog id={role.person} on.close={@is_correcting = false}/>
    }
  </div>
}

view RoleForm(kind: RoleKind, entry: RoleEntry) {
  live words = wording.for_role(kind)
  live suggestions =
    state.form.structure.nominees(kind).filter(name => text_search.contains(name, entry.name))

  fn close() {
    entries.close_role(kind)
    has_button = kind == :other_control or state.declared.needs_manager()
    Window.focus(if has_button { "add-{kind.name}" } else { "step-title" })
  }

  fn submit() {
    match entries.submit_role(kind) {
      :wants_name => Window.focus("new-name-{kind.name}")
      :wants_description => Window.focus("new-description-{kind.name}")
      :done => close()
    }
  }

  fn pick(name: Text) {
    entries.set_role(kind, RoleEntry { ..entry, name })
    Window.focus("new-description-{kind.name}")
  }

  <form class="entry" aria-label="New entry in {@words.title}" on.submit={submit()}>
    <div>
      <label for="new-name-{kind.name}">"Full name"</label>
      <combobox.Combobox
        id="new-name-{kind.name}"
        autofocus
        text={entry.name}
        options={@suggestions}
        no_options=""
        on.input={entries.set_role(kind, RoleEntry { ..entry, name: value })}
        on.pick={pick(value)}
      >
        view row(name) { {name} }
      </combobox.Combobox>
    </div>
    <div>
      <label for="new-description-{kind.name}">{@words.label}</label>
      <input
        id="new-description-{kind.name}"
        autocomplete="off"
        value={entry.description}
        on.input={entries.set_role(kind, RoleEntry { ..entry, description: value })}
      />
    </div>
    if entry.problem is some(problem) {
      <small class="danger" role="alert">{problem}</small>
    } else if is_filled_in(entry.name) and state.form.structure.find(entry.name) is some(id) {
      known = state.form.structure.party(id)
      if known.kind == :person {
        <small class="primary">
          "{known.name} is already in the form, and counts as the same person."
        </small>
      } else {
        <small class="danger">{Refusal.not_a_person.advice}</small>
      }
    } else {
      <small class="muted">"It can be a shareholder, or someone new."</small>
    }
    <div class="row">
      <button class="primary small">"Add"</button>
      <button type="button" class="ghost small" on.click={close()}>"Cancel"</button>
    </div>
  </form>
}
