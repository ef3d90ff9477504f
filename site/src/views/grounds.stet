// Why a person's details are needed, in plain words.
import ../rules/control
import ../rules/ownership { Person }
import ../rules/spelling { is_filled_in }
import ../rules/structure { RoleKind }
import ../state

pub view Grounds(person: Person) {
  line = state.declared.threshold

  <ul class="grounds">
    for ground in state.declared.grounds(person) key ground {
      <li>
        match ground {
          :ownership => {
            <strong>"Ownership. "</strong>
            "They own {line.show(person.share)} of the business, which is {line.text()}."
          }
          :control => {
            reached = if control.is_majority(person.controlled_stake) {
              "more than half"
            } else {
              line.text()
            }
            <strong>"Control through shares. "</strong>
            "They control a stake of {line.show_controlled(person.controlled_stake)} in the business, which is {reached}."
          }
          :other_control => {
            <strong>"Control by other means. "</strong>
            "How: "<Description person={person} kind={:other_control}/>
          }
          :senior_manager => {
            <strong>"Senior manager. "</strong>
            "They're named because nobody else qualified. Job title: "
            <Description person={person} kind={:senior_manager}/>
          }
        }
      </li>
    }
  </ul>
}

view Description(person: Person, kind: RoleKind) {
  given = state.form.structure.description(person.id, kind)

  if is_filled_in(given) { <bdi>{given}</bdi> } else { <span class="danger">"Missing"</span> }
}
