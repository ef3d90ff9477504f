// The sum behind one person's share, with a line for each route.
import ../rules/ownership { Person }
import ../rules/percent
import ../rules/routes { Route }
import ../state

pub view Working(person: Person) {
  live shown = routes.working(state.declared.owned.trace, person.id)
  live line = state.declared.threshold

  <dl class="working">
    for at, route in @shown.routes key at {
      <div>
        <dt><Way route={route}/></dt>
        <dd><span class="muted">{product(route)}</span>{@line.show(route.share)}</dd>
      </div>
    }
    if @shown.rest.is_positive() {
      <div><dt>"By all other routes"</dt><dd>{@line.show(@shown.rest)}</dd></div>
    }
    <div class="total">
      <dt>"In all, exactly {percent.as_ratio(person.share)}"</dt>
      <dd>{@line.show(person.share)}</dd>
    </div>
  </dl>
}

view Way(route: Route) {
  between = route.links[1..].map(link => state.form.structure.name(link.holding.owner))

  if between.is_empty() { "Directly" }
  for at, name in between key at {
    if at == 0 { "Through " } else { " → " }
    <bdi>{name}</bdi>
  }
}

fn product(route: Route) -> Text {
  if route.links.size == 1 { return "" }
  "{route.links.map(link => percent.or_ratio(link.stake)).join(" × ")} = "
}
