// The sums behind one person's share, with a line for each route, and behind their controlled
// stake.
import ../rules/control { Bloc }
import ../rules/ownership { Person }
import ../rules/percent
import ../rules/routes { Route }
import ../rules/stake
import ../rules/structure { Id, business }
import ../state

// A sum's heading is one level below its person's, which is deeper in the declaration.
view Sum(title: Str, is_in_document: Bool, children: view()) {
  <div class="sum">
    if is_in_document { <h5>{title}</h5> } else { <h4>{title}</h4> }
    children()
  </div>
}

pub view Working(person: Person, is_in_document: Bool = false) {
  live shown = routes.working(state.declared.owned.trace, person.id)
  live line = state.declared.threshold

  <Sum title="What they own" is_in_document={is_in_document}>
    <dl class="working">
      for at, route in @shown.routes key at {
        <div>
          <dt><Way route={route}/></dt>
          <dd><span class="muted">{product(route)}</span>{@line.show(route.share)}</dd>
        </div>
      }
      if @shown.rest.is_positive() {
        <div><dt>"By all other routes"</dt><dd>{@line.show(@shown.rest)}</dd></div>
      }
      <div class="total">
        <dt>"In all, exactly {percent.as_ratio(person.share)}"</dt>
        <dd>{@line.show(person.share)}</dd>
      </div>
    </dl>
  </Sum>
}

view Way(route: Route) {
  between = route.links[1..].map(link => state.form.structure.name(link.holding.owner))

  if between.is_empty() { "Directly" }
  for at, name in between key at {
    if at == 0 { "Through " } else { " → " }
    <bdi>{name}</bdi>
  }
}

fn product(route: Route) -> Text {
  if route.links.size == 1 { return "" }
  "{route.links.map(link => percent.or_ratio(link.stake)).join(" × ")} = "
}

pub view ControlWorking(person: Person, is_in_document: Bool = false) {
  live blocs = state.declared.owned.control_working(person)

  // A direct holding by itself needs no working.
  if @blocs.size == 1 and person.controlled_stake == person.share { return }

  <Sum title="What they control" is_in_document={is_in_document}>
    <dl class="working control">
      for bloc in @blocs {
        <div class.total={bloc.company == business}>
          <dt>
            if bloc.company == business { "Controlled stake in " } else { "Controls " }
            <bdi>{state.form.structure.name(bloc.company)}</bdi>
          </dt>
          <dd><Stakes bloc={bloc} person={person.id}/></dd>
        </div>
      }
    </dl>
  </Sum>
}

view Stakes(bloc: Bloc, person: Id) {
  for at, holding in bloc.holdings {
    if at > 0 { " + " }
    {stake.try_parse(holding.stake).map(part => percent.or_ratio(part)) else "?"}
    if holding.owner == person {
      " directly"
    } else {
      " through "<bdi>{state.form.structure.name(holding.owner)}</bdi>
    }
  }
  if bloc.holdings.size > 1 { " = " }
  if bloc.holdings.size != 1 { {state.declared.threshold.show_controlled(bloc.total)} }
}
