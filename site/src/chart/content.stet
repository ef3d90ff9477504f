// What the ownership chart says, before anything is given a place.
import graph
import ../rules/declaration { Declaration }
import ../rules/fraction { Fraction }
import ../rules/ownership { Company }
import ../rules/percent
import ../rules/stake
import ../rules/structure { Holding, Id, business }
import ./layers { Edge }

pub type NodeKind = business | company | traded | over | under | unlisted
pub data Node { kind: NodeKind, name: Text, share: Text, has_control_badge: Bool = false }

pub type Tone = stake | in_circle | closes_circle | unlisted

// `owner` and `company` are positions among the nodes. `weight` is the part of the business that
// goes this way, from 0 to 1.
pub data Tie { owner: Size, company: Size, tone: Tone, label: Text, weight: F64 }

// Owners go above their companies, but the tie that closes a circle has to run the other way.
pub fn Tie.edge(self) -> Edge {
  if @tone == :closes_circle { return Edge { lower: @owner, upper: @company } }
  Edge { lower: @company, upper: @owner }
}

pub type Content {
  pub readonly nodes: List<Node> = [],
  pub readonly ties: List<Tie> = [],
  positions: Map<Id, Size> = Map(),
}

pub fn Content.new(declared: Declaration) -> Content {
  var content = Content {}
  line = declared.threshold
  for company in declared.owned.companies {
    kind: NodeKind = if company.id == business {
      :business
    } else if company.is_traded() {
      :traded
    } else {
      :company
    }

    content.add_party(company.id, Node {
      kind,
      name: company.name,
      share: line.show(company.share),
    })
  }

  for person in declared.shareholders() {
    kind: NodeKind = if declared.applies(person, :ownership) { :over } else { :under }
    content.add_party(person.id, Node {
      kind,
      name: person.name,
      share: line.show(person.share),
      has_control_badge: declared.controls_by_any_means(person),
    })
  }

  for holding in declared.form.structure.holdings { content.add_holding(declared, holding) }
  for company in declared.owned.companies { content.add_unlisted(declared, company) }
  content
}

fn Content.add_party(edit self, id: Id, take node: Node) {
  @positions[id] = @nodes.size
  @nodes.push(node)
}

fn Content.position(self, id: Id) -> Size { @positions.get(id) else panic("parties come first") }

fn Content.add_holding(edit self, declared: Declaration, holding: Holding) {
  owned = declared.owned
  is_closing = owned.circles.any(circle => circle.holdings[0] == holding)
  @ties.push(Tie {
    owner: @position(holding.owner),
    company: @position(holding.company),
    tone: if is_closing {
      :closes_circle
    } else if owned.is_in_circle(holding) {
      :in_circle
    } else {
      :stake
    },
    label: stake.try_parse(holding.stake).map(part => stake_label(declared, part)) else "?",
    weight: owned.share_through(holding)?.to_length() else 0.0,
  })
}

fn Content.add_unlisted(edit self, declared: Declaration, company: Company) {
  if not company.has_gap() { return }
  share = company.share.times(company.unlisted())
  @ties.push(Tie {
    owner: @nodes.size,
    company: @position(company.id),
    tone: :unlisted,
    label: stake_label(declared, company.unlisted()),
    weight: share.to_length(),
  })

  @nodes.push(Node { kind: :unlisted, name: "Not listed", share: declared.threshold.show(share) })
}

const longest_exact_label = 8

fn stake_label(declared: Declaration, part: Fraction) -> Text {
  exact = percent.or_ratio(part)
  if exact.size <= longest_exact_label { exact } else { declared.threshold.show(part) }
}

// Returns the nodes on all of this one's routes to the business, and the node itself.
pub fn Content.routes_from(self, node: Size) -> Set<Size> {
  graph.reachable([node], at => @ties.filter(tie => tie.owner == at).map(tie => tie.company))
}
