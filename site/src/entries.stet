// The shareholders that are being typed in, and haven't been added yet. They're kept outside the
// views, so that they outlast a visit to another step.
import ./rules/spelling { is_filled_in }
import ./rules/stake
import ./rules/structure { Id, Kind, Party }
import ./state

pub data Entry { kind: Kind, name: Text = "", stake: Text = "", problem: Text? = none }

pub fn Entry.is_blank(self) -> Bool { not is_filled_in(@name + @stake) }

// Each company can have one entry open.
pub var open = Map<Id, Entry>()
pub live has_half_typed = @open.any((_, entry) => not entry.is_blank())

pub fn set(company: Id, entry: Entry) { @open[company] = Entry { ..entry, problem: none } }

pub fn close(company: Id) { _ = @open.swap_remove(company) }

// When two companies become one, what was being typed carries on in the one that's kept, unless
// that has typing of its own.
pub fn hand_over(duplicate: Id, kept: Id) {
  entry = @open.swap_remove(duplicate) else return
  if @open.get(kept)?.is_blank() != false { set(kept, entry) }
}

task close_those_of_another_form {
  restart on state.form.number

  @open.clear()
}

task close_those_of_removed_companies {
  restart on state.form.structure

  @open.retain((id, _) => state.form.structure.parties.get(id)?.kind == :company)
}

pub type Next = wants_name | wants_stake | company_is_full

// Adds the entry and leaves a blank one in its place, or else notes what's wrong with it.
pub fn submit(company: Id) -> Next {
  entry = copy (@open.get(company) else return :company_is_full)
  if is_filled_in(entry.name) and stake.problem(entry.stake) is some(problem) {
    @open[company] = Entry { ..entry, problem: problem.advice }
    return :wants_stake
  }

  shareholder = Party { name: entry.name, kind: entry.kind }
  state.change(
    it => it.structure.add(company, shareholder, stake.with_unit(entry.stake))
  ) catch refusal {
    @open[company] = Entry { ..entry, problem: refusal.advice }
    return :wants_name
  }

  @open[company] = Entry { kind: entry.kind }
  has_room =
    state.declared.owned.companies.any(it => it.id == company and it.unlisted().is_positive())
  if has_room { :wants_name } else { :company_is_full }
}
