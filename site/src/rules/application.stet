// All that the applicant has entered. This is what's saved, and the rest is worked out from it.
import json { Json }
import time { Date }
import ./details { Details }
import ./structure { Id, Structure }
import ./threshold { Rule, Threshold }

pub type Line = Text where threshold.parse_line(it) is not none

pub data Application {
  structure: Structure,
  line: Line = "25%",
  rule: Rule = :more_than,
  // Details stay when someone drops under the threshold, in case they go over it again.
  details: Map<Id, Details> = Map(),
  // Pairs of people who have similar names, but aren't the same.
  told_apart: List<(Id, Id)> = [],
  note_on_unexplained: Text = "",
  signer: Text = "",
  signed_on: Date? = none,
}

pub Application is Json

pub fn Application.new() -> Application { Application { structure: Structure() } }

pub fn Application.threshold(self) -> Threshold {
  Threshold { line: threshold.parse_line(@line) else panic("a Line can be read"), rule: @rule }
}

pub fn Application.details_of(self, person: Id) -> Details { @details.get(person) else Details {} }

// Nothing is kept about the people who leave the form with the holding.
pub fn Application.remove_holding(edit self, holding_id: Id) {
  @structure.remove(holding_id)
  @details.retain((id, _) => @structure.is_person(id))
}

pub fn Application.combine(edit self, duplicate: Id, kept: Id) {
  if not @structure.can_combine(duplicate, kept) { return }
  @structure.combine(duplicate, kept)
  if @details.swap_remove(duplicate) is some(other) {
    @details[kept] = @details_of(kept).completed_by(other)
  }
}
