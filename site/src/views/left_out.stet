// A warning about the people who own or control more than 25%, but whom the threshold lets off.
import icons { Icon }
import ../rules/percent
import ../rules/threshold
import ../state

pub view LeftOut() {
  people = state.declared.left_out()

  if people.is_empty() { return }

  (usual, chosen) = (threshold.usual(), state.declared.threshold)

  <div class="notice left-out">
    <Icon name={icons.triangle_alert}/>
    <div>
      <p>
        <strong>"Left out by the threshold. "</strong>
        "Each person named here owns or controls {usual.text()} of the business. Their details aren't given, because the threshold is set to {chosen.text()}."
      </p>
      <ul>
        for person in people {
          <li>
            <bdi>{person.name}</bdi>
            controlled = chosen.show_controlled(person.controlled_stake)
            if person.controlled_stake == person.share {
              ", {controlled}"
            } else {
              share = percent.beside_each(person.share, [usual.line, chosen.line])
              ", who owns {share} and has a controlled stake of {controlled}"
            }
          </li>
        }
      </ul>
    </div>
  </div>
}
