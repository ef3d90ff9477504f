// All that the applicant has entered. This is what's saved, and the rest is worked out from it.
import json { Json }
import time { Date }
import ./details { Details, Field }
import ./signature
import ./structure { Id, RoleKind, Structure }
import ./threshold { Rule, Threshold }

pub type Line = Text where threshold.parse_line(it) is not none

pub data Application {
  // Each form that replaces another has the next number, since ids start again in each.
  number: Int = 0,
  structure: Structure,
  line: Line = "25%",
  rule: Rule = :more_than,
  // Details stay when someone no longer has a ground, in case they have one again.
  details: Map<Id, Details> = Map(),
  // Pairs of parties that have similar names, but aren't the same.
  told_apart: List<(Id, Id)> = [],
  note_on_unexplained: Text = "",
  signer: Text = "",
  signed_on: Date? = none,
  // These say what the signature covers, as signature.stet explains.
  is_signed_for_all_grounds: Bool = false,
  is_signed_for_all_holdings: Bool = false,
}

pub Application is Json

pub fn Application.new() -> Application { Application { structure: Structure() } }

pub fn Application.threshold(self) -> Threshold {
  Threshold { line: threshold.parse_line(@line) else panic("a Line can be read"), rule: @rule }
}

pub fn Application.details_of(self, person: Id) -> Details {
  claim if @details.get(person) is some(given) { result == given } else { result == Details {} }

  @details.get(person) else Details {}
}

pub fn Application.has_details_of(self, person: Id, today: Date) -> Bool {
  claim result == @has_every_field_of(person, today)

  @details_of(person).missing(today).is_empty()
}

pub spec fn Application.has_every_field_of(self, person: Id, day: Date) -> Bool {
  opaque
  every field: Field { @details_of(person).has(field, day) }
}

// Makes any change at all, and takes away the signature, which was for what stood before.
pub fn Application.amend<E>(edit self, make_change: pure fn(edit Application) fails E) fails E {
  claim if succeeds and @signed_on is not none { self == old self }

  before = copy self
  make_change(edit self)
  if self != before { signature.remove(edit self) }
}

// Nothing is kept about the people who leave the form with the holding.
pub fn Application.remove_holding(edit self, holding_id: Id) {
  claim @structure.is_without(old @structure, holding_id)
  claim every id: Id {
    @details.get(id) == if @structure.is_person(id) { (old @details).get(id) } else { none }
  }

  @structure.remove(holding_id)
  @details.retain((id, _) => @structure.is_person(id))
}

// Nor about someone who leaves it with their role.
pub fn Application.remove_role(edit self, role_id: Id) {
  claim @structure.is_without_role(old @structure, role_id)
  claim every id: Id {
    @details.get(id) == if @structure.is_person(id) { (old @details).get(id) } else { none }
  }

  @structure.dismiss(role_id)
  @details.retain((id, _) => @structure.is_person(id))
}

// Naming another manager replaces the last one, but only once the new name has been accepted.
pub fn Application.appoint(edit self, kind: RoleKind, name: Str, description: Str) {
  claim if fails { identical(self, old self) }
  claim @structure.holdings == (old @structure).holdings
  claim @structure.exchanges == (old @structure).exchanges
  claim if succeeds {
    @structure.roles.last() is some(added)
      and added.kind == kind
      and added.description == description
  }

  // Nobody but the last manager loses a role by it, and nobody who stays loses their details.
  claim every role in (old @structure).roles {
    @structure.roles.has(role) or (kind == :senior_manager and role.kind == :senior_manager)
  }

  claim every id: Id {
    if (old @structure).is_person(id) and @structure.is_person(id) {
      @details.get(id) == (old @details).get(id)
    }
  }

  var next = copy self
  if kind == :senior_manager
      and @structure.manager() is some(last)
      and @structure.find(name) != last.person {
    next.remove_role(last.id)
  }

  next.structure.appoint(kind, name, description)
  self = next
}

pub fn Application.combine(edit self, duplicate: Id, kept: Id) {
  claim if (old @structure).can_combine(duplicate, kept) {
    @structure.is_combined(old @structure, duplicate, kept) and not @details.has(duplicate)
  } else {
    identical(self, old self)
  }

  claim every id: Id {
    id == duplicate or id == kept or @details.get(id) == (old @details).get(id)
  }

  // Combining two entries is no way to be rid of a "yes" to political exposure.
  claim every id in [duplicate, kept] {
    if (old @structure).can_combine(duplicate, kept)
        and (old self).details_of(id).is_politically_exposed == true {
      @details_of(kept).is_politically_exposed == true
    }
  }

  // Nor does it take away or change anything else that the kept entry had filled in.
  claim @details_of(kept).keeps((old self).details_of(kept))

  if not @structure.can_combine(duplicate, kept) { return }
  @structure.combine(duplicate, kept)
  if @details.swap_remove(duplicate) is some(other) {
    @details[kept] = @details_of(kept).completed_by(other)
  }
}
