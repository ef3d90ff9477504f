// The second step: a details section for each person who has a ground.
import avatar { Avatar }
import ../rules/details { Details }
import ../rules/ownership { Person }
import ../state
import ./grounds { Grounds }
import ./left_out { LeftOut }
import ./roles { Roles }
import ./working { ControlWorking, Working }

pub view People() {
  live identified = state.declared.identified()
  live others = state.declared.shareholders_under_threshold()
    .filter(person => not state.declared.needs_details(person))
  live line = state.declared.threshold.text()

  <hgroup>
    <h2 id="step-title" tabindex="-1">"Who stands behind it?"</h2>
    <p>
      "We need details from each person who owns {@line} of the business, counting every route, and from whoever controls it. A stake that's held by a company that they control counts in full as their controlled stake."
    </p>
  </hgroup>
  <LeftOut/>
  <Roles/>
  for person in @identified { <PersonSection person={person}/> }
  if not @others.is_empty() {
    <section class="panel others">
      <h3>"No details needed"</h3>
      for person in @others {
        <details>
          <summary>
            <span><bdi>{person.name}</bdi>", {state.declared.threshold.show(person.share)}"</span>
          </summary>
          <Working person={person}/>
          <ControlWorking person={person}/>
        </details>
      }
    </section>
  }
}

view PersonSection(person: Person) {
  live missing = state.form.details_of(person.id).missing(state.today)

  <section
    id="person-{person.id}"
    class="panel person"
    tabindex="-1"
    aria-label="Details of {person.name}"
  >
    <header>
      <Avatar name={person.name}/>
      <h3>{person.name}</h3>
      if @missing.is_empty() {
        <span class="badge success">"Complete"</span>
      } else {
        <span class="badge warning">"{@missing.size} to fill in"</span>
      }
    </header>
    <Grounds person={person}/>
    if state.form.structure.has_holding(person.id) { <Working person={person}/> }
    if state.declared.applies(person, :control) { <ControlWorking person={person}/> }
    <form on.submit.prevent={}><DetailsFields person={person}/></form>
  </section>
}

view DetailsFields(person: Person) {
  live given = state.form.details_of(person.id)
  live has_wrong_date = not @given.born.is_empty() and not @given.has(:born, state.today)

  fn save(changed: Details) {
    id = person.id
    state.change(it => it.details[id] = changed, field: "details {id}")
  }

  <div class="pair">
    <label>
      "Date of birth"
      <input
        type="date"
        aria-label="Date of birth of {person.name}"
        aria-invalid={@has_wrong_date}
        max="{state.today}"
        value={@given.born}
        on.input={save(Details { ..@given, born: value })}
      />
      if @has_wrong_date {
        <small class="danger">"Enter a date from {details.earliest_birth_year} to today."</small>
      }
    </label>
    <label>
      "Nationality"
      <input
        aria-label="Nationality of {person.name}"
        value={@given.nationality}
        on.input={save(Details { ..@given, nationality: value })}
      />
    </label>
  </div>
  <label>
    "Home address"
    <textarea
      aria-label="Home address of {person.name}"
      value={@given.address}
      on.input={save(Details { ..@given, address: value })}
    ></textarea>
  </label>
  <fieldset>
    <legend>"Are they politically exposed?"</legend>
    <small class="muted">
      "That means that they or a close relative hold a prominent public office."
    </small>
    <div class="row">
      for answer in [false, true] {
        <label>
          <input
            type="radio"
            name="exposed-{person.id}"
            checked={@given.is_politically_exposed == answer}
            on.change={save(Details { ..@given, is_politically_exposed: answer })}
          />
          if answer { "Yes" } else { "No" }
        </label>
      }
    </div>
  </fieldset>
}
