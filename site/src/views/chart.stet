// The ownership chart. The business is at the bottom, and each owner is above what it owns.
import extra/zoomable { Zoomable }
import ../chart/content { Content }
import ../chart/drawing { Card, Drawing, Ribbon, node_height }
import ../chart/layers { node_width }
import ../chart/name_lines { name_lines }
import ../state

live shown = Content(state.declared)
live drawn = Drawing(@shown)

pub view Chart() {
  var pointed_at: Size? = none
  live lit = @pointed_at.map(node => @shown.routes_from(node))

  fn is_dim(node: Size) -> Bool { @lit is some(nodes) and not nodes.has(node) }

  <Zoomable
    label="Ownership chart"
    class="chart"
    most={max(@drawn.width, @drawn.height) / node_width}
  >
    <svg viewBox="0 0 {@drawn.width} {@drawn.height}" role="img" aria-label={in_words(@shown)}>
      <defs>
        <marker
          id="arrow"
          viewBox="0 0 8 8"
          refX="7"
          refY="4"
          markerWidth="5"
          markerHeight="5"
          orient="auto"
        >
          <path class="arrow" d="M0 0 L8 4 L0 8 Z"/>
        </marker>
        <pattern
          id="hatching"
          width="5"
          height="5"
          patternUnits="userSpaceOnUse"
          patternTransform="rotate(45)"
        >
          <rect class="stripe" width="3" height="5"/>
        </pattern>
      </defs>
      for at, ribbon in @drawn.ribbons key at {
        <path
          class="ribbon is-{ribbon.tie.tone.name}"
          class.dim={is_dim(ribbon.tie.owner)}
          d={ribbon.path}
        />
      }
      for at, card in @drawn.cards key at {
        <g
          class.dim={is_dim(at)}
          on.pointerenter={@pointed_at = at}
          on.pointerleave={@pointed_at = none}
        >
          <NodeCard card={card}/>
        </g>
      }
      for at, ribbon in @drawn.ribbons key at {
        <g class.dim={is_dim(ribbon.tie.owner)}><StakeLabel ribbon={ribbon}/></g>
      }
    </svg>
  </Zoomable>
  <small class="muted">
    "A box shows a share of the business, and a ribbon shows a stake in the company below."
    if @shown.nodes.any(node => node.has_control_badge) {
      " “Control” marks someone whose details are needed for control."
    }
  </small>
}

view NodeCard(card: Card) {
  lines = name_lines(card.node.name)
  top = if lines.size == 1 { -5 } else { -12 }
  is_person = card.node.kind is :over | :under

  <g class="node is-{card.node.kind.name}" transform="translate({card.middle.x} {card.middle.y})">
    <title>{card.node.name}</title>
    <rect
      x={-node_width / 2.0}
      y={-node_height / 2.0}
      width={node_width}
      height={node_height}
      rx={if is_person { 18 } else { 5 }}
    />
    for at, line in lines key at { <text class="node-name" y={top + 13 * at}>{line}</text> }
    <text class="node-share" y={top + 13 * lines.size + 6}>{card.node.share}</text>
    if card.node.has_control_badge { <Badge class="control-badge" words="Control" width={54}/> }
    if card.node.kind == :traded {
      <Badge class="traded-badge" words="Publicly traded" width={98}/>
    }
  </g>
}

// A label on a card's top edge.
view Badge(class: Literal, words: Str, width: Int) {
  <g class="node-badge {class}" transform="translate(0 {-node_height / 2.0 - 3.0})">
    <rect x={-width / 2} y="-7.5" width={width} height="15" rx="7.5"/>
    <text y="3.5">{words}</text>
  </g>
}

view StakeLabel(ribbon: Ribbon) {
  width = ribbon.tie.label.char_count() * 7 + 14

  <g
    class="stake-label is-{ribbon.tie.tone.name}"
    transform="translate({ribbon.label_at.x} {ribbon.label_at.y})"
  >
    <rect x={-width / 2} y="-9" width={width} height="18" rx="9"/>
    <text y="4">{ribbon.tie.label}</text>
  </g>
}

// What a screen reader says in place of the picture.
fn in_words(chart: Content) -> Text {
  stakes = chart.ties.map(
    tie => "{chart.nodes[tie.owner].name}: {tie.label} of {chart.nodes[tie.company].name}"
  )
  controllers = chart.nodes
    .filter(node => node.has_control_badge)
    .map(node => "{node.name}: details needed for control")
  traded =
    chart.nodes.filter(node => node.kind == :traded).map(node => "{node.name}: publicly traded")
  (stakes + traded + controllers).join("; ")
}
