// A finished declaration as JSON, for the provider's systems. Every part is an exact ratio.
import json { Json }
import time { Date }
import ./declaration { Declaration }
import ./details { Details }
import ./percent { as_ratio }
import ./structure { business }
import ./threshold { Rule }

data Report is Json {
  business: Text,
  signed_by: Text,
  signed_on: Date,
  threshold: Text,
  threshold_rule: Rule,
  people: List<Person>,
  unexplained: Text,
  note_on_unexplained: Text,
  holdings: List<Holding>,
}

// Only those who own enough have their details passed on.
data Person is Json { name: Text, share: Text, details: Details? }
data Holding is Json { owner: Text, stake: Text, company: Text }

// Returns none unless the declaration is finished.
pub fn to_json(declared: Declaration) -> Text? {
  form = declared.form
  unexplained = declared.owned.unexplained()
  report = Report {
    business: form.structure.name(business),
    signed_by: form.signer,
    signed_on: try declared.finished_on(),
    threshold: as_ratio(declared.threshold.line),
    threshold_rule: declared.threshold.rule,
    people: people(declared),
    unexplained: as_ratio(unexplained),
    note_on_unexplained: if unexplained.is_positive() { form.note_on_unexplained } else { "" },
    holdings: holdings(declared),
  }

  json.pretty(json.encode(report))
}

fn people(declared: Declaration) -> List<Person> {
  declared.owned.people.map(person => Person {
    name: person.name,
    share: as_ratio(person.share),
    details: if declared.threshold.is_met_by(person.share) {
      declared.form.details_of(person.id)
    } else {
      none
    },
  })
}

fn holdings(declared: Declaration) -> List<Holding> {
  listed = declared.form.structure
  declared.owned.trace.flows.map(flow => Holding {
    owner: listed.name(flow.link.holding.owner),
    stake: as_ratio(flow.link.stake),
    company: listed.name(flow.link.holding.company),
  })
}
