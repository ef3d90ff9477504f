// What's left to do before the declaration can be signed, and the signing.
import browser
import icons { Icon }
import ../entries
import ../navigation { Step }
import ../rules/declaration { Blocker }
import ../rules/report
import ../rules/structure { RoleKind, business }
import ../rules/wording
import ../state
import ./corrections { Doubt }

// `place` is the id of the element where it can be put right.
data Chore { words: Text, step: Step = :shareholders, place: Text }

live chores = state.declared.blockers(state.today).filter_map(blocker => chore_for(blocker))
  + unfinished_shareholders()
  + unfinished_roles()

// A question about two names has no chore, since it's answered right here in the panel.
fn chore_for(blocker: Blocker) -> Chore? {
  words = wording.blocker_sentence(state.declared, blocker)
  match blocker {
    :circle(circle) => Chore { words, place: "company-{circle.holdings[0].company}" }
    :no_business_name => Chore { words, place: "business-name" }
    :no_shareholders => Chore { words, place: "company-{business}" }
    :unreadable_stake(holding) => Chore { words, place: "stake-{holding.id}" }
    :overlisted(company) => Chore { words, place: "company-{company.id}" }
    :no_exchange(company) => Chore { words, place: "exchange-{company.id}" }
    :doubt(_, _) => none
    :no_manager => Chore { words, step: :people, place: "roles-senior_manager" }
    :undescribed(role) => Chore { words, step: :people, place: "role-{role.id}" }
    :missing_details(person) => Chore { words, step: :people, place: "person-{person.id}" }
  }
}

// Someone who typed a shareholder and moved on would otherwise sign without them.
fn unfinished_shareholders() -> List<Chore> {
  state.declared.owned.companies
    .filter(company => entries.is_half_typed(:shareholder_of(company.id)))
    .map(company => Chore {
      words: "A shareholder of {company.name} is typed in, but not added.",
      place: "new-name-{company.id}",
    })
}

fn unfinished_roles() -> List<Chore> {
  RoleKind.all.filter(kind => entries.is_half_typed(:role(kind))).map(kind => Chore {
    words: wording.for_role(kind).half_typed,
    step: :people,
    place: "new-name-{kind.name}",
  })
}

pub view Finishing() {
  <aside class="panel finishing screen-only" aria-label="Finishing">
    if state.finished_on is none { <SigningForm/> } else { <Finished/> }
  </aside>
}

view SigningForm() {
  live is_ready = @chores.is_empty() and state.declared.can_be_signed(state.today)

  fn set_note(note: Text) {
    state.change(it => it.note_on_unexplained = note, field: "note")
  }

  fn set_signer(name: Text) { state.change(it => it.signer = name, field: "signer") }

  <h3>
    if @chores.is_empty() and corrections.doubts.is_empty() {
      "Ready to sign"
    } else {
      "Before you can finish"
    }
  </h3>
  for at, chore in @chores key at {
    <button class="plain notice chore" on.click={navigation.go_to(chore.step, chore.place)}>
      <Icon name={icons.arrow_right}/>{chore.words}
    </button>
  }
  for (first, second) in corrections.doubts key (first, second) {
    <Doubt first={first} second={second}/>
  }
  <form on.submit={if @is_ready { state.sign() }}>
    if state.declared.owned.unexplained().is_positive() {
      <label>
        "Note on the unexplained share (optional)"
        <textarea value={state.form.note_on_unexplained} on.input={set_note(value)}></textarea>
      </label>
    }
    <label>
      "Your full name"
      <input autocomplete="name" value={state.form.signer} on.input={set_signer(value)}/>
    </label>
    <button class="primary" disabled={not @is_ready}>
      <Icon name={icons.pen_line}/>"Sign and finish"
    </button>
  </form>
}

view Finished() {
  <h3 tabindex="-1" autofocus>"The declaration is finished"</h3>
  <p class="notice is-good">
    <Icon name={icons.circle_check}/>
    "Nothing has left this browser, so save a copy to give to your payment provider. If you change anything, you'll need to sign again."
  </p>
  <button class="primary" on.click={Window.print()}>
    <Icon name={icons.printer}/>"Print or save as PDF"
  </button>
  <button on.click={download()}><Icon name={icons.download}/>"Download as JSON"</button>
}

fn download() {
  text = report.to_json(state.declared) else panic("only a finished form offers this")
  Files.download(File([text], "ownership-declaration.json"))
}
