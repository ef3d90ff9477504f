// The first step: a section for the business, and one for each company that's behind it.
import icons { Icon }
import widgets/toasts
import ../leaving { WholeField }
import ../rules/fraction
import ../rules/ownership { Company }
import ../rules/structure { Party, business }
import ../rules/wording
import ../state
import ./corrections { Doubt }
import ./holding_row { HoldingRow }
import ./new_shareholder { NewShareholder }
import ./traded_mark { TradedMark }

// Deeper layers aren't indented further, so that they still have room.
const deepest_indent = 3

pub view Shareholders() {
  fn name_business(name: Text) {
    state.change(it => it.structure.correct(business, Party {
      name,
      kind: :company,
    })) catch refusal {
      toasts.show(refusal.advice, kind: :error)
    }
  }

  <hgroup>
    <h2 id="step-title" tabindex="-1">"Who holds the shares?"</h2>
    <p>
      "Each company that you list opens a section for its own shareholders. Keep going until you reach people, or a company that's publicly traded."
    </p>
  </hgroup>
  <label>
    "Name of the business"
    <WholeField
      id="business-name"
      autocomplete="organization"
      text={state.form.structure.party(business).name}
      on.finish={name_business(value)}
    />
  </label>
  for company in state.declared.owned.companies { <CompanySection company={company}/> }
}

view CompanySection(company: Company) {
  live holdings = state.form.structure.shareholders(company.id)

  <section
    id="company-{company.id}"
    class="panel company"
    tabindex="-1"
    aria-label="Shareholders of {company.name}"
    style.--depth="{min(company.depth, deepest_indent)}"
  >
    <header>
      <h3>{company.name}</h3>
      <small class="position">
        if company.id == business {
          "The business"
        } else {
          "Layer {company.depth} · owns {state.declared.threshold.show(company.share)} of the business"
        }
      </small>
      <small class="listed" class.danger={company.is_overlisted()}>{listed_so_far(company)}</small>
    </header>
    <div
      class="gauge hatched"
      class.overlisted={company.is_overlisted()}
      class.traded={company.is_traded()}
    >
      <div style.width="{company.listed.to_length() * 100.0}%"></div>
    </div>
    if company.id != business { <TradedMark company={company}/> }
    if not @holdings.is_empty() {
      <ul>
        for holding in @holdings { <HoldingRow key={holding.owner} holding={holding}/> }
      </ul>
    } else if not company.is_traded() {
      <p class="muted">"Nobody is listed yet. Add its first shareholder."</p>
    }
    for circle in state.declared.owned.circles
        if circle.holdings[0].company == company.id
        key circle.holdings[0].id {
      <p class="notice is-fault circle" role="alert">
        <Icon name={icons.refresh_cw}/>
        <span>
          <strong>"Circular ownership. "</strong>
          "{wording.circle_sentence(state.form.structure, circle)} You can't finish until the circle is broken."
        </span>
      </p>
    }
    for (first, second) in corrections.doubts
        if @holdings.any(holding => holding.owner == second)
        key (first, second) {
      <Doubt first={first} second={second}/>
    }
    <NewShareholder company={company}/>
  </section>
}

fn listed_so_far(company: Company) -> Text {
  line = state.declared.threshold
  if company.listed == fraction.one() { return "All 100% listed" }
  if company.is_overlisted() {
    return "{line.show(company.listed)} listed, which is too much"
  }

  if not company.is_traded() { return "{line.show(company.unlisted())} not listed" }
  if not company.listed.is_positive() { return "The chain ends here" }
  "{line.show(company.listed)} listed, and the rest ends here"
}
