// How much of the business a person has to own for their details to be needed.
import json { Json }
import ./fraction { Fraction }
import ./percent
import ./stake

// Providers differ on someone who is exactly on the line.
pub table Rule | words: Str {
  more_than    | "more than"
  at_least     | "at least"
}

pub Rule is Json

pub data Threshold { line: Fraction, rule: Rule }

// Reads a line from 0% to 100%.
pub fn parse_line(text: Str) -> Fraction? {
  line = try stake.parse_part(text)
  if line.exceeds(fraction.one()) { none } else { line }
}

pub fn Threshold.is_met_by(self, share: Fraction) -> Bool {
  spec lead = share.top() * @line.bottom() - @line.top() * share.bottom()
  claim result == (lead > 0 or (lead == 0 and @rule == :at_least))

  match @rule {
    :more_than => share.exceeds(@line)
    :at_least => not @line.exceeds(share)
  }
}

// Nobody gets out of giving their details by owning more than someone who has to.
pub proof fn owning_more_is_no_escape(threshold: Threshold, smaller: Fraction, larger: Fraction) {
  claim if threshold.is_met_by(smaller) and not smaller.exceeds(larger) {
    threshold.is_met_by(larger)
  }
}

pub fn Threshold.text(self) -> Text { "{@rule.words} {percent.exact(@line)}" }

// Writes a share so that it reads as being on its true side of the line.
pub fn Threshold.show(self, share: Fraction) -> Text { percent.beside(share, @line) }
