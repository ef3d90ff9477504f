// The shareholders and roles that are being typed in, and haven't been added yet. They're kept
// outside the views, so that they outlast a visit to another step.
import ./rules/spelling { is_filled_in }
import ./rules/stake
import ./rules/structure { Id, Kind, Party, RoleKind }
import ./rules/wording
import ./state

pub data Entry { kind: Kind, name: Text = "", stake: Text = "", problem: Text? = none }

pub fn Entry.is_blank(self) -> Bool { not is_filled_in(@name + @stake) }

// Each company can have one entry open.
pub var open = Map<Id, Entry>()

pub live has_half_typed = @open.any((_, entry) => not entry.is_blank())
  or @open_roles.any((_, entry) => not entry.is_blank())

pub fn set(company: Id, entry: Entry) { @open[company] = Entry { ..entry, problem: none } }

pub fn close(company: Id) { _ = @open.swap_remove(company) }

// When two companies become one, what was being typed carries on in the one that's kept, unless
// that has typing of its own.
pub fn hand_over(duplicate: Id, kept: Id) {
  entry = @open.swap_remove(duplicate) else return
  if @open.get(kept)?.is_blank() != false { set(kept, entry) }
}

task close_those_of_another_form {
  restart on state.form.number

  @open.clear()
  @open_roles.clear()
}

// A company that has left the form has no section to type in.
task close_those_of_companies_that_have_left {
  restart on state.form.structure

  companies = state.declared.owned.companies
  @open.retain((id, _) => companies.any(it => it.id == id))
}

pub type Next = wants_name | wants_stake | company_is_full

// Adds the entry and leaves a blank one in its place, or else notes what's wrong with it.
pub fn submit(company: Id) -> Next {
  entry = copy (@open.get(company) else return :company_is_full)
  if is_filled_in(entry.name) and stake.problem(entry.stake) is some(problem) {
    @open[company] = Entry { ..entry, problem: problem.advice }
    return :wants_stake
  }

  shareholder = Party { name: entry.name, kind: entry.kind }
  state.change(
    it => it.structure.add(company, shareholder, stake.with_unit(entry.stake))
  ) catch refusal {
    @open[company] = Entry { ..entry, problem: refusal.advice }
    return :wants_name
  }

  @open[company] = Entry { kind: entry.kind }
  has_room =
    state.declared.owned.companies.any(it => it.id == company and it.unlisted().is_positive())
  if has_room { :wants_name } else { :company_is_full }
}

pub data RoleEntry { name: Text = "", description: Text = "", problem: Text? = none }

pub fn RoleEntry.is_blank(self) -> Bool { not is_filled_in(@name + @description) }

// Each kind of role can have one entry open.
pub var open_roles = Map<RoleKind, RoleEntry>()

pub fn set_role(kind: RoleKind, entry: RoleEntry) {
  @open_roles[kind] = RoleEntry { ..entry, problem: none }
}

pub fn close_role(kind: RoleKind) { _ = @open_roles.swap_remove(kind) }

pub type RoleNext = wants_name | wants_description | done

// Gives the role, or else notes what's wrong with the entry.
pub fn submit_role(kind: RoleKind) -> RoleNext {
  entry = copy (@open_roles.get(kind) else return :done)
  if is_filled_in(entry.name) and not is_filled_in(entry.description) {
    @open_roles[kind] = RoleEntry { ..entry, problem: wording.for_role(kind).advice }
    return :wants_description
  }

  state.change(it => it.appoint(kind, entry.name, entry.description)) catch refusal {
    @open_roles[kind] = RoleEntry { ..entry, problem: refusal.advice }
    return :wants_name
  }

  :done
}
