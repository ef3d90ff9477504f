// The application, which is saved in the browser at each change, and its history for Undo.
import locale
import storage
import time { Date }
import extra/undo
import widgets/toasts
import ./rules/application { Application }
import ./rules/declaration { Declaration }
import ./rules/examples { Example }
import ./rules/saved_form
import ./rules/signature

var history = undo.History<Application>.new(max_steps: 200)

// The field that the last change was typed in, so that a run of typing is undone as one step.
var last_field: Text? = none

live saved = storage.slot(
  "application",
  Example.two_routes.application(),
  from_text: saved_form.from_text,
  on.outside_change: forget_history(),
)

pub live form = @saved.value
pub live declared = Declaration(@form)
pub live finished_on = @declared.finished_on()
pub live is_unreadable = @saved.is_unreadable
pub live can_undo = @history.can_undo()
pub live can_redo = @history.can_redo()

// Every edit comes through here, and takes away the signature.
pub fn change<E>(make_change: pure fn(edit Application) fails E, field: Text? = none) fails E {
  before = copy @form
  @saved.change(it => it.amend(make_change))
  if @form == before { return }
  if field is none or field != @last_field { @history.record(before) }
  @last_field = field
  if before.signed_on is not none {
    toasts.show("That changed the declaration, so it needs signing again.")
  }
}

// It's the form on this tab's screen that gets signed, whatever another tab has just saved.
pub fn sign() {
  // A signature has the date that the clock gives as it's made.
  claim before overwrite(signed) { signed.signed_on is some(day) and local_date() returned day }

  now = local_date()
  if @finished_on is not none or not @declared.can_be_signed(now) { return }
  @history.record(@form)
  overwrite(signature.signed(@form, now))
}

pub fn step_back() {
  var restored = copy @form
  if @history.undo(edit restored) { overwrite(restored) }
}

pub fn step_forward() {
  var restored = copy @form
  if @history.redo(edit restored) { overwrite(restored) }
}

fn overwrite(next: Application) {
  @saved.set(next)
  @last_field = none
}

// Otherwise Undo would erase what was done in another tab.
fn forget_history() {
  @history.clear()
  @last_field = none
}

pub var today = local_date()

// The page may be left open overnight.
task keep_the_date {
  loop {
    await sleep(1m)
    @today = local_date()
  }
}

fn local_date() -> Date { locale.local_date(Clock.now()) else time.date(Clock.now()) }
