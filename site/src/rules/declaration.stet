// What an application declares, and whether it's finished. Each subject is a part in declaration/.
import json { Json }
import time { Date }
import ./application { Application }
import ./control
import ./fraction { Fraction }
import ./lookalikes
import ./ownership { Company, Ownership, Person }
import ./signature
import ./spelling { is_filled_in }
import ./stake
import ./structure { Holding, Id, Role, Structure, business }
import ./threshold { Threshold }
import ./trace
import ./walk { Circle }

part declaration/grounds, declaration/people, declaration/doubts, declaration/blockers
part proofs/declaration

pub type Declaration {
  pub readonly form: Application,
  pub readonly owned: Ownership,
  pub readonly threshold: Threshold,
  // The pairs of parties whose names are alike, whether or not they've been told apart.
  alike: List<(Id, Id)>,
}
  claim @owned.is_worked_out_from(@form.structure)
  claim @threshold.is_set_by(@form.line, @form.rule)
  claim every first: Id {
    every second: Id {
      @alike.has((first, second)) == lookalikes.is_pair(@form.structure, first, second)
    }
  }

pub fn Declaration.new(form: Application) -> Declaration {
  claim identical(result.form, form)

  Declaration {
    form,
    owned: Ownership(form.structure),
    threshold: form.threshold(),
    alike: lookalikes.pairs(form.structure),
  }
}

// A saved signature isn't taken on trust, since anyone can write to the browser's storage.
pub fn Declaration.finished_on(self) -> Date? {
  claim every day: Date {
    (result == day)
      == (@form.signed_on == day
        and @is_complete(day)
        and is_filled_in(@form.signer)
        and signature.is_for_all_of(self))
  }

  claim if result is not none { @owned.is_all_but(@owned.unexplained()) }
  claim if result is not none { @owned.follows_every_holding() } by {
    ownership.no_holding_is_missed(@owned)
  }

  // The provider never gets a declaration with nobody's details.
  claim if result is some(day) {
    any id: Id { @has_ground(id) and @form.has_every_field_of(id, day) }
  }

  // Whoever controls the business through shares gives their details, at every threshold.
  claim every id: Id {
    if result is some(day)
        and @form.structure.is_person(id)
        and control.is_in_group(@form.structure.holdings, id, business) {
      @form.has_every_field_of(id, day)
    }
  } by {
    control_is_always_a_ground(self)
  }

  // Nobody who owns or controls more than 25% is passed over in silence.
  claim every id: Id {
    if result is some(day) and @is_over_a_quarter(id) {
      (@has_ground(id) and @form.has_every_field_of(id, day))
        or @left_out().any(person => person.id == id)
    }
  }

  // Nobody signs for two parties that may be one, without having said that they aren't.
  claim every first: Id {
    every second: Id {
      if result is not none and lookalikes.is_pair(@form.structure, first, second) {
        @form.told_apart.has((first, second))
      }
    }
  }

  signed_on = try @form.signed_on
  if @can_be_signed(signed_on) and signature.covers(self) { signed_on } else { none }
}
