// How the business divides among its people, its publicly traded companies and what's unexplained,
// as a bar and as a table.
import fields
import icons { Icon }
import extra/data_table
import ../rules/fraction { Fraction }
import ../rules/ownership { Person }
import ../rules/percent
import ../rules/wording
import ../state

type SliceKind = over | under | traded | unexplained
SliceKind is fields.Fields

data Slice {
  key id: Text,
  name: Text,
  share: Text,
  ratio: Text,
  kind: SliceKind,
  length: F64,
  has_control_badge: Bool = false,
}

Slice is fields.Fields

fn slice(id: Text, name: Text, share: Fraction, kind: SliceKind) -> Slice {
  shown = state.declared.threshold.show(share)
  Slice { id, name, share: shown, ratio: percent.as_ratio(share), kind, length: share.to_length() }
}

fn slice_of(person: Person, kind: SliceKind) -> Slice {
  Slice {
    ..slice("{person.id}", person.name, person.share, kind),
    has_control_badge: state.declared.controls_by_any_means(person),
  }
}

live slices = state.declared.beneficial_owners().map(person => slice_of(person, :over))
  + state.declared.shareholders_under_threshold().map(person => slice_of(person, :under))
  + state.declared.owned.publicly_traded()
    .map(it => slice("{it.id}", it.name, it.own_share, :traded))
  + [slice("unexplained", "Unexplained", state.declared.owned.unexplained(), :unexplained)]

pub view Shares() {
  live columns = [
    data_table.column("name", "Owner", sortable: false, cell_class: "wrap"),
    data_table.column("ratio", "Exactly", sortable: false, numeric: true, cell_class: "wrap"),
    data_table.column("share", "Share", sortable: false, numeric: true),
  ]
  live table = data_table.table(@slices, row => row.id, @columns, is_paged: false)

  <div class="bar" aria-hidden="true">
    for part in @slices if part.length > 0.0 {
      <div
        class="is-{part.kind.name}"
        title="{part.name}, {part.share}"
        style.width="{(part.length * 100.0).round_to(2)}%"
      ></div>
    }
  </div>
  if state.declared.faults().first() is some(fault) {
    <p class="notice is-fault provisional">
      <Icon name={icons.triangle_alert}/>
      <span>
        <strong>"These shares are provisional. "</strong>
        {wording.blocker_sentence(state.declared, fault)}
      </span>
    </p>
  }
  <data_table.Table table={@table} label="Shares of the business" class="shares" cards={false}>
    // The table would draw only the rows that are in view, and the others would go unprinted.
    view body() {
      for index, row in @table.page key row.id {
        <data_table.TableRow table={@table} index={index} row={row} cell={Cell}/>
      }
    }
  </data_table.Table>
}

view Cell(row: Slice, field: Text) {
  match field {
    "name" => <span class="owner">
      <span class="swatch is-{row.kind.name}"></span>
      <span class="name">{row.name}</span>
      if row.kind == :over { <span class="badge primary">"Beneficial owner"</span> }
      if row.kind == :traded { <span class="badge traded-badge">"Publicly traded"</span> }
      if row.has_control_badge { <span class="badge control-badge">"Control"</span> }
    </span>
    "ratio" => <Ratio text={row.ratio}/>
    else => <strong class="share">{row.share}</strong>
  }
}

// A long ratio breaks after its slash.
view Ratio(text: Str) {
  (top, bottom) = text.cut('/')

  <span class="ratio muted">
    {top} if bottom is some(digits) { "/" <wbr/> {digits} }
  </span>
}
