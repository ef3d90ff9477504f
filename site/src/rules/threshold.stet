// How much of the business a person has to own or control for their details to be needed.
import json { Json }
import ./control
import ./fraction { Fraction }
import ./percent
import ./stake

// Providers differ on someone who is exactly on the line.
pub table Rule | words: Str {
  more_than    | "more than"
  at_least     | "at least"
}

pub Rule is Json

pub data Threshold { line: Fraction, rule: Rule }

// Whatever threshold is chosen, the provider is told of anyone who meets this one.
pub fn usual() -> Threshold {
  claim result.line.is_exactly(1, 4) and result.rule == :more_than

  Threshold { line: Fraction(1, 4), rule: :more_than }
}

// Reads a line from 0% to 100%.
pub fn parse_line(text: Str) -> Fraction? {
  line = try stake.parse_part(text)
  if line.exceeds(fraction.one()) { none } else { line }
}

// Whether this is the threshold that someone means by typing `line` and choosing `rule`.
pub spec fn Threshold.is_set_by(self, line: Str, rule: Rule) -> Bool {
  opaque
  stake.parse_part(line) is some(typed) and identical(@line, typed) and @rule == rule
}

pub spec fn Threshold.is_met_by_units(self, units: Int, whole: Int) -> Bool {
  opaque
  lead = units * @line.bottom() - @line.top() * whole
  lead > 0 or (lead == 0 and @rule == :at_least)
}

pub proof fn units_make_no_difference(
  threshold: Threshold,
  share: Fraction,
  units: Int,
  whole: Int,
) {
  require whole > 0 and share.is_exactly(units, whole)
  claim threshold.is_met_by_units(units, whole)
    == threshold.is_met_by_units(share.top(), share.bottom())
}

pub fn Threshold.is_met_by(self, share: Fraction) -> Bool {
  claim result == @is_met_by_units(share.top(), share.bottom())

  match @rule {
    :more_than => share.exceeds(@line)
    :at_least => not @line.exceeds(share)
  }
}

// Nobody gets out of giving their details by owning more than someone who has to.
pub proof fn owning_more_is_no_escape(threshold: Threshold, smaller: Fraction, larger: Fraction) {
  claim if threshold.is_met_by(smaller) and not smaller.exceeds(larger) {
    threshold.is_met_by(larger)
  }
}

pub fn Threshold.text(self) -> Text { "{@rule.words} {percent.exact(@line)}" }

// Writes a share so that it reads as being on its true side of the line.
pub fn Threshold.show(self, share: Fraction) -> Text { percent.beside(share, @line) }

// Writes a controlled stake so that it reads as being on its true side of 25% and 50% as well.
pub fn Threshold.show_controlled(self, part: Fraction) -> Text {
  percent.beside_each(part, [@line, usual().line, control.half()])
}
