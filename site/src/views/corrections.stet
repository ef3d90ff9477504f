// Correcting a name, and combining two entries that are really one.
import icons { Icon }
import widgets/dialog
import ../entries
import ../leaving { Unsaved }
import ../rules/structure { Id, Party }
import ../rules/wording
import ../state
import ./new_shareholder { KindPicker }

pub live doubts = state.declared.doubts()

fn correct(id: Id, party: Party) { state.change(it => it.structure.correct(id, party)) }

fn combine(duplicate: Id, kept: Id) {
  entries.hand_over(duplicate, kept)
  state.change(it => it.combine(duplicate, kept))
}

fn tell_apart(first: Id, second: Id) { state.change(it => it.told_apart.push((first, second))) }

pub view Doubt(first: Id, second: Id) {
  var was_refused = false
  live listed = state.form.structure
  live combined = @listed.duplicate_and_kept(first, second)
  live has_two_shares =
    [first, second].all(id => @listed.has_holding(id) or not @listed.is_person(id))

  fn say_same() {
    @was_refused = @combined is none
    (duplicate, kept) = copy (@combined else return)
    combine(duplicate, kept)
  }

  <div class="notice doubt">
    <Icon name={icons.users}/>
    <div class="stack" style.--gap="0.5rem">
      <span>{wording.blocker_sentence(state.declared, :doubt(first, second))}</span>
      <div class="row">
        <button class="small" on.click={say_same()}>
          if @has_two_shares { "Yes, add up their shares" } else { "Yes, combine them" }
        </button>
        <button class="small" on.click={tell_apart(first, second)}>"No, they're different"</button>
      </div>
      if @was_refused and @combined is none {
        <small class="danger" role="alert">
          "Both have shareholders listed. Remove one of the two lists first."
        </small>
      }
    </div>
  </div>
}

pub view CorrectionDialog(id: Id, on.close) {
  var party = state.form.structure.party(id)
  var problem: Text? = none

  live twin = state.form.structure.twin_of(id, @party)
  live is_shareholder = state.form.structure.has_holding(id)

  fn save() {
    if @twin is some(kept) {
      combine(id, kept)
    } else {
      correct(id, @party) catch refusal {
        @problem = refusal.advice
        return
      }
    }

    on.close()
  }

  <dialog.Dialog
    aria-label={if @is_shareholder { "Correct a shareholder" } else { "Correct a name" }}
    on.close={on.close()}
  >
    <form on.submit={save()}>
      <h3>"Correct {state.form.structure.name(id)}"</h3>
      if id != structure.business and @is_shareholder {
        <KindPicker kind={@party.kind} on.pick={@party.kind = value}/>
      }
      <label>"Name" <input autofocus value={edit @party.name} on.input={@problem = none}/></label>
      if @problem is some(advice) {
        <small class="danger" role="alert">{advice}</small>
      } else if @twin is none {
        <small class="muted">"This changes them everywhere in the form."</small>
      } else {
        <small class="primary">
          "That name is already in the form, so the two will become one."
        </small>
      }
      <footer>
        <button type="button" on.click={on.close()}>"Cancel"</button>
        <button class="primary">
          if @twin is none { "Save" } else { "Combine" }
        </button>
      </footer>
    </form>
  </dialog.Dialog>
  if @party != state.form.structure.party(id) { <Unsaved/> }
}
