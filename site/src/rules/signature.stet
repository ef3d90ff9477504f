// What a signature covers. Only this module sets or reads the flags that are saved with one.
//
// A signature that's made today covers the whole declaration, and any edit takes it away. One that
// an earlier release saved covers only what that release declared:
// - Without `is_signed_for_all_grounds`, it's from when owning enough was the only ground.
// - Without `is_signed_for_all_holdings`, it's from when holdings in a marked company didn't count.
//
// Such a signature stands just if the declaration has nothing that it didn't cover.
import time { Date }
import ./application { Application }
import ./declaration { Declaration }
import ./structure { Id }

pub fn signed(form: Application, day: Date) -> Application {
  Application {
    ..form,
    signed_on: day,
    is_signed_for_all_grounds: true,
    is_signed_for_all_holdings: true,
  }
}

pub fn remove(edit form: Application) {
  form.signed_on = none
  form.is_signed_for_all_grounds = false
  form.is_signed_for_all_holdings = false
}

pub spec fn is_for_all_of(declared: Declaration) -> Bool {
  opaque
  form = declared.form
  (form.is_signed_for_all_grounds
      or every id: Id { declared.has_ground(id) == declared.owns_enough(id) })
    and (form.is_signed_for_all_holdings
      or every holding in form.structure.holdings { not form.structure.is_traded(holding.company) })
}

pub fn covers(declared: Declaration) -> Bool {
  claim result == is_for_all_of(declared)

  form = declared.form
  proof declaration.people_are_the_persons(declared)
  prove every id: Id { form.structure.is_person(id) or not declared.has_ground(id) }
  covers_people = form.is_signed_for_all_grounds
    or declared.owned.people.all(
      it => declared.needs_details(it) == declared.applies(it, :ownership)
    )
  covers_holdings = form.is_signed_for_all_holdings
    or form.structure.holdings.all(holding => not form.structure.is_traded(holding.company))
  covers_people and covers_holdings
}
