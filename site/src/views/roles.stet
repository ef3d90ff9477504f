// Naming the people who have a role.
import avatar { Avatar }
import icons { Icon }
import ../entries { Entry }
import ../rules/structure { Role, RoleKind }
import ../rules/wording
import ../state
import ./corrections { CorrectionDialog, Doubt }
import ./entry_form { EntryForm, Words }

pub view Roles() {
  listed = state.form.structure

  <RoleSection kind={:other_control} invitation="Name someone who controls it">
    "Does anyone control the business in another way, such as by a veto or the right to appoint its board?"
  </RoleSection>
  if state.declared.needs_manager() {
    invitation = if listed.manager() is none {
      "Name a senior manager"
    } else {
      "Name another manager instead"
    }
    <RoleSection kind={:senior_manager} invitation={invitation}>
      "Nobody else qualifies by ownership or control, so we need the details of one senior manager."
    </RoleSection>
  } else if listed.manager() is not none or entries.open.has(:role(:senior_manager)) {
    <RoleSection kind={:senior_manager} invitation={none}>
      "Someone qualifies by ownership or control, so no manager is needed. This entry is kept in case that changes, but isn't declared."
    </RoleSection>
  }
  for (first, second) in corrections.doubts
      if listed.has_role(first) or listed.has_role(second)
      key (first, second) {
    <Doubt first={first} second={second}/>
  }
}

view RoleSection(kind: RoleKind, invitation: Str?, children: view()) {
  title = wording.for_role(kind).title

  <section id="roles-{kind.name}" class="panel roles" tabindex="-1" aria-label={title}>
    <h3>{title}</h3>
    <p class="muted">children()</p>
    for role in state.form.structure.roles if role.kind == kind {
      <RoleRow key={role.person} role={role}/>
    }
    if entries.open.get(:role(kind)) is some(entry) {
      <RoleForm kind={kind} entry={entry}/>
    } else if invitation is some(words) {
      <div class="row">
        <button id="add-{kind.name}" class="small" on.click={entries.set(:role(kind), Entry {})}>
          <Icon name={icons.plus}/>{words}
        </button>
      </div>
    }
  </section>
}

view RoleRow(role: Role) {
  var is_correcting = false
  live name = state.form.structure.name(role.person)
  live words = wording.for_role(role.kind)
  live is_undescribed = state.declared.undescribed().has(role)

  fn describe(typed: Text) {
    id = role.id
    state.change(it => it.structure.describe(id, typed), field: "role {id}")
  }

  fn remove() {
    id = role.id
    state.change(it => it.remove_role(id))
  }

  <div class="role">
    <header>
      <Avatar name={@name}/>
      <strong>{@name}</strong>
      <button
        class="ghost icon"
        aria-label="Correct {@name} in {@words.title}"
        on.click={@is_correcting = true}
      >
        <Icon name={icons.pencil}/>
      </button>
      <button
        class="ghost icon"
        aria-label="Remove {@name} from {@words.title}"
        on.click={remove()}
      >
        <Icon name={icons.x}/>
      </button>
    </header>
    <label>
      {@words.label}
      <input
        id="role-{role.id}"
        aria-label="{@words.label} of {@name}"
        aria-invalid={@is_undescribed}
        autocomplete="off"
        value={role.description}
        on.input={describe(value)}
      />
      if @is_undescribed { <small class="danger">{@words.advice}</small> }
    </label>
    if @is_correcting {
      <CorrectionDialog id={role.person} on.close={@is_correcting = false}/>
    }
  </div>
}

view RoleForm(kind: RoleKind, entry: Entry) {
  live words = Words {
    title: "New entry in {wording.for_role(kind).title}",
    detail_label: wording.for_role(kind).label,
    hint: "It can be a shareholder, or someone new.",
    close: "Cancel",
  }

  fn move_focus() {
    has_button = kind == :other_control or state.declared.needs_manager()
    Window.focus(if has_button { "add-{kind.name}" } else { "step-title" })
  }

  <EntryForm
    target={:role(kind)}
    entry={entry}
    words={@words}
    known_names={state.form.structure.nominees(kind)}
    on.close={move_focus()}
  />
}
