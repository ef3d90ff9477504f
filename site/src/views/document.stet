// The declaration itself, as it's read on the screen and printed.
import locale
import ../rules/ownership { Company, Person }
import ../rules/spelling { is_filled_in }
import ../rules/structure
import ../rules/warnings { Warning }
import ../state
import ./chart { Chart }
import ./grounds { Grounds }
import ./left_out { LeftOut }
import ./shares { Shares }
import ./working { ControlWorking, Working }

pub view Document() {
  live owners = state.declared.beneficial_owners()
  live line = state.declared.threshold.text()

  <article class="panel document">
    <header>
      <p class="kicker">"Declaration of ownership"</p>
      <h2 id="step-title" tabindex="-1">{state.form.structure.name(structure.business)}</h2>
      <span class="stamp" class.signed={state.finished_on is not none}>
        if state.finished_on is none { "Draft" } else { "Signed" }
      </span>
    </header>
    <section><h3>"Ownership chart"</h3><Chart/></section>
    <section><h3>"Shares of the business"</h3><Shares/></section>
    <PubliclyTraded/>
    <Unexplained/>
    <section>
      <h3>"People whose details are declared"</h3>
      <p class="muted">"The threshold is {@line} of the business, whether owned or controlled."</p>
      if @owners.is_empty() { <p>"Nobody who is listed owns {@line} of the business."</p> }
      for person in state.declared.identified() { <Identified person={person}/> }
      <LeftOut/>
    </section>
    <ToldApart/>
    <Register/>
    <footer>
      <p>"I declare that this is true and complete, to the best of my knowledge."</p>
      if state.finished_on is some(day) {
        <p class="signature">{state.form.signer}</p>
        <small class="muted">"Signed on {locale.date(day)}"</small>
      } else {
        <p class="signature muted">"Not signed yet"</p>
      }
    </footer>
  </article>
}

view Identified(person: Person) {
  given = state.form.details_of(person.id)
  facts: List<(Text, Text)> = [
    ("Date of birth", given.birth_date(state.today).map(day => locale.date(day)) else ""),
    ("Nationality", given.nationality),
    ("Home address", given.address),
    (
      "Politically exposed",
      given.is_politically_exposed.map(it => if it { "Yes" } else { "No" }) else "",
    ),
  ]

  <div class="declared-person">
    <h4>{person.name}</h4>
    <Grounds person={person}/>
    <dl class="facts">
      for (label, fact) in facts key label {
        <dt>{label}</dt>
        if is_filled_in(fact) { <dd>{fact}</dd> } else { <dd class="danger">"Missing"</dd> }
      }
    </dl>
    if state.form.structure.has_holding(person.id) {
      <Working person={person} is_in_document/>
    }
    if state.declared.applies(person, :control) { <ControlWorking person={person} is_in_document/> }
  </div>
}

view PubliclyTraded() {
  companies = state.declared.owned.publicly_traded()

  if companies.is_empty() { return }

  <section class="publicly-traded">
    <h3>"Publicly traded companies"</h3>
    <ul>
      for company in companies {
        <li>
          <strong><bdi>{company.name}</bdi></strong>
          " owns {state.declared.threshold.show(company.own_share)} of the business. Exchange: "
          if company.exchange is some(exchange) and is_filled_in(exchange) {
            <bdi>{exchange}</bdi>
          } else {
            <span class="danger">"Missing"</span>
          }
        </li>
      }
    </ul>
    if companies.any(company => company.listed.is_positive()) {
      <p class="muted">
        "What a company passes on to its listed shareholders is counted as theirs."
      </p>
    }
  </section>
}

view ToldApart() {
  listed = state.form.structure
  pairs = state.declared.told_apart()

  if pairs.is_empty() { return }

  <section class="told-apart">
    <h3>"Similar names"</h3>
    <ul>
      for (first, second) in pairs key (first, second) {
        parties = if listed.is_person(first) { "people" } else { "companies" }
        <li>
          "{listed.name(first)} and {listed.name(second)} were declared to be different {parties}."
        </li>
      }
    </ul>
  </section>
}

// The holdings are given in words too, since a large chart can't be read on paper.
view Register() {
  listed = state.form.structure

  <section>
    <h3>"Shareholders, as listed"</h3>
    <ul class="register">
      for company in state.declared.owned.companies {
        holders = listed.shareholders(company.id)
        <li>
          <strong><bdi>{company.name}</bdi>": "</strong>
          if company.is_traded() { "publicly traded" } else if holders.is_empty() { "none" }
          for at, holding in holders {
            if at > 0 { ", " } else if company.is_traded() { "; " }
            <bdi>{listed.name(holding.owner)}</bdi>" ({holding.stake})"
          }
        </li>
      }
    </ul>
  </section>
}

view Unexplained() {
  live total = state.declared.owned.unexplained()
  live line = state.declared.threshold

  <section class="unexplained">
    <h3>"Unexplained: {@line.show(@total)}"</h3>
    if @total.is_positive() {
      <ul>
        for company in state.declared.owned.companies if company.unexplained.is_positive() {
          <li>
            <strong>{@line.show(company.unexplained)}</strong>
            " stops at {company.name}, {reason(company)}."
          </li>
        }
      </ul>
      for at, warning in warnings.about(state.declared) key at {
        <p>{warning_sentence(warning)}</p>
      }
      if is_filled_in(state.form.note_on_unexplained) {
        <blockquote>{state.form.note_on_unexplained}</blockquote>
      }
    } else if state.declared.owned.publicly_traded().is_empty() {
      <p>"All of the business is traced to people."</p>
    } else {
      <p>"Every chain of holdings ends at a publicly traded company or at a person."</p>
    }
  </section>
}

fn warning_sentence(warning: Warning) -> Text {
  line = state.declared.threshold.text()
  match warning {
    :anyone_could_own => "That's enough for anyone, listed or not, to own {line}."
    :could_own(people) => "If it were theirs, {any_of(people)} would own {line}."
    :anyone_could_control =>
      "The unlisted shares could give anyone, listed or not, the ground of control through shares."
    :could_control(people) => "If the unlisted shares were theirs, {any_of(people)} would have the ground of control through shares."
  }
}

fn any_of(people: [Person]) -> Text {
  locale.list(people.map(person => person.name), list_type: :disjunction)
}

fn reason(company: Company) -> Text {
  var causes = List<Text>()
  if state.declared.owned.circles.any(circle => circle.holdings[0].company == company.id) {
    causes.push("a circle closes")
  }

  if not company.listed.is_positive() {
    causes.push("no shares are listed")
  } else if company.has_gap() {
    causes.push("{state.declared.threshold.show(company.unlisted())} of the shares aren't listed")
  }

  "where {causes.join(" and ")}"
}
