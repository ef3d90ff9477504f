// Marking a company as publicly traded, and naming its exchange.
import ../rules/ownership { Company }
import ../state

pub view TradedMark(company: Company) {
  fn set_marked(is_marked: Bool) {
    id = company.id
    state.change(it => if is_marked { it.structure.mark(id, "") } else { it.structure.unmark(id) })
  }

  fn set_exchange(typed: Text) {
    id = company.id
    state.change(it => it.structure.mark(id, typed), field: "exchange {id}")
  }

  <label>
    <input
      type="checkbox"
      aria-label="Publicly traded: {company.name}"
      checked={company.is_traded()}
      on.change={set_marked(checked)}
    />
    "Publicly traded"
  </label>
  if company.exchange is some(exchange) {
    <label>
      "Exchange"
      <input
        id="exchange-{company.id}"
        aria-label="Exchange of {company.name}"
        aria-invalid={company.lacks_exchange()}
        autocomplete="off"
        value={exchange}
        on.input={set_exchange(value)}
      />
      if company.lacks_exchange() {
        <small class="danger">"Name the exchange where its shares are traded."</small>
      }
    </label>
  }
}
