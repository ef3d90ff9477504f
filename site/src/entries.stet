// The shareholders and roles that are being typed in, and haven't been added yet. They're kept
// outside the views, so that they outlast a visit to another step.
import ./rules/application { Application }
import ./rules/spelling { is_filled_in }
import ./rules/stake
import ./rules/structure { Id, Kind, Party, RoleKind }
import ./rules/wording
import ./state

// What an entry is for. Each company and each kind of role can have one open.
pub type Target = shareholder_of(Id) | role(RoleKind)

// This tells one entry's fields from another's, in their ids on the page.
pub fn Target.tag(self) -> Text {
  match self {
    :shareholder_of(company) => "{company}"
    :role(kind) => kind.name
  }
}

// `detail` is a shareholder's stake, or a role's description. Only a shareholder can be a company.
pub data Entry { kind: Kind = :person, name: Text = "", detail: Text = "", problem: Text? = none }

pub fn Entry.is_blank(self) -> Bool { not is_filled_in(@name + @detail) }

pub var open = Map<Target, Entry>()

pub live has_half_typed = @open.any((_, entry) => not entry.is_blank())

pub fn is_half_typed(target: Target) -> Bool { @open.get(target)?.is_blank() == false }

pub fn set(target: Target, entry: Entry) { @open[target] = Entry { ..entry, problem: none } }

pub fn close(target: Target) { _ = @open.swap_remove(target) }

// When two companies become one, what was being typed carries on in the one that's kept, unless
// that has typing of its own.
pub fn hand_over(duplicate: Id, kept: Id) {
  entry = @open.swap_remove(:shareholder_of(duplicate)) else return
  if not is_half_typed(:shareholder_of(kept)) { set(:shareholder_of(kept), entry) }
}

task close_those_of_another_form {
  restart on state.form.number

  @open.clear()
}

// A company that has left the form has no section to type in.
task close_those_of_companies_that_have_left {
  restart on state.form.structure

  companies = state.declared.owned.companies
  @open.retain((target, _) => match target {
    :shareholder_of(id) => companies.any(it => it.id == id)
    :role(_) => true
  })
}

pub type Next = wants_name | wants_detail | done

// Adds the entry and leaves a blank one in its place, or else notes what's wrong with it.
pub fn submit(target: Target) -> Next {
  entry = copy (@open.get(target) else return :done)
  if is_filled_in(entry.name) and problem_with(entry.detail, target) is some(problem) {
    @open[target] = Entry { ..entry, problem }
    return :wants_detail
  }

  state.change(it => add(edit it, target, entry)) catch refusal {
    @open[target] = Entry { ..entry, problem: refusal.advice }
    return :wants_name
  }

  @open[target] = Entry { kind: entry.kind }
  if invites_another(target) { :wants_name } else { :done }
}

fn problem_with(detail: Str, target: Target) -> Text? {
  match target {
    :shareholder_of(_) => stake.problem(detail)?.advice
    :role(kind) => if is_filled_in(detail) { none } else { wording.for_role(kind).advice }
  }
}

fn add(edit form: Application, target: Target, entry: Entry) {
  match target {
    :shareholder_of(company) => {
      shareholder = Party { name: entry.name, kind: entry.kind }
      form.structure.add(company, shareholder, stake.with_unit(entry.detail))
    }
    :role(kind) => form.appoint(kind, entry.name, entry.detail)
  }
}

// Shareholders are typed one after another until their company is full, and roles one at a time.
fn invites_another(target: Target) -> Bool {
  :shareholder_of(company) = target else return false
  state.declared.owned.companies.any(it => it.id == company and it.unlisted().is_positive())
}
