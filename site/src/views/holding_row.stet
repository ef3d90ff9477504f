// One shareholder of one company.
import avatar { Avatar }
import icons { Icon }
import ../rules/stake
import ../rules/structure { Holding }
import ../state
import ./corrections { CorrectionDialog }

pub view HoldingRow(holding: Holding) {
  var is_correcting = false
  live name = state.form.structure.name(holding.owner)
  live company_name = state.form.structure.name(holding.company)
  live problem = stake.problem(holding.stake)

  fn set_stake(typed: Text) {
    id = holding.id
    state.change(it => it.structure.set_stake(id, typed), field: "stake {id}")
  }

  fn remove() {
    id = holding.id
    state.change(it => it.remove_holding(id))
  }

  <li class="holding" class.circular={state.declared.owned.is_in_circle(holding)}>
    if state.form.structure.is_person(holding.owner) {
      <Avatar name={@name}/>
    } else {
      <button
        class="plain company-icon"
        aria-label="Go to the shareholders of {@name}"
        on.click={Window.focus("company-{holding.owner}")}
      >
        <Icon name={icons.building_2}/>
      </button>
    }
    <div>
      <strong>{@name}</strong>
      <small id="effect-{holding.id}" class="effect" class.danger={@problem is not none}>
        if @problem is some(problem) { {problem.advice} } else { {effect(holding)} }
      </small>
    </div>
    <input
      id="stake-{holding.id}"
      aria-label="Stake of {@name} in {@company_name}"
      aria-describedby="effect-{holding.id}"
      aria-invalid={@problem is not none}
      autocomplete="off"
      value={holding.stake}
      on.input={set_stake(value)}
      on.change={set_stake(stake.with_unit(value))}
    />
    <button
      class="ghost icon"
      aria-label="Correct {@name} in {@company_name}"
      on.click={@is_correcting = true}
    >
      <Icon name={icons.pencil}/>
    </button>
    <button class="ghost icon" aria-label="Remove {@name} from {@company_name}" on.click={remove()}>
      <Icon name={icons.x}/>
    </button>
    if @is_correcting {
      <CorrectionDialog id={holding.owner} on.close={@is_correcting = false}/>
    }
  </li>
}

fn effect(holding: Holding) -> Text {
  share = state.declared.owned.share_through(holding) else return "Closes a circle"
  "{state.declared.threshold.show(share)} of the business"
}
