// Moving the line above which a person's details are needed.
import widgets/toasts
import ../leaving { WholeField }
import ../rules/application { Line }
import ../rules/stake
import ../rules/threshold { Rule }
import ../state

fn set_line(typed: Str) {
  line = Line.of(stake.with_unit(typed)) else {
    toasts.show(
      "The threshold has to be from 0% to 100%, so it's still {state.form.line}.",
      kind: :error,
    )
    return
  }

  state.change(it => it.line = line, field: "threshold")
}

fn set_rule(rule: Rule) { state.change(it => it.rule = rule) }

pub view ThresholdPicker() {
  live nearest_percent =
    (state.declared.threshold.line.to_length() * 100.0).round().to_int_clamped(0, 100)

  <div class="threshold">
    <span>"Ask about anyone with"</span>
    <select aria-label="Threshold rule" value={state.form.rule} on.change={set_rule(value)}>
      for rule in Rule.all { <option value={rule.name}>{rule.words}</option> }
    </select>
    <WholeField
      class="line"
      aria-label="Threshold"
      autocomplete="off"
      text={state.form.line}
      on.finish={set_line(value)}
    />
    <input
      type="range"
      aria-label="Threshold in whole percent"
      min="0"
      max="100"
      value={@nearest_percent}
      on.input={set_line("{value}")}
    />
  </div>
}
