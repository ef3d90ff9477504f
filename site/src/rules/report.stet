// A finished declaration as JSON, for the provider's systems. Every part is an exact ratio.
import json { Json }
import time { Date }
import ./declaration { Declaration, Ground }
import ./details { Details }
import ./lookalikes
import ./ownership
import ./percent { as_ratio }
import ./stake
import ./structure { Id, Structure, business }
import ./threshold { Rule }

data Report is Json {
  business: Text,
  signed_by: Text,
  signed_on: Date,
  threshold: Text,
  threshold_rule: Rule,
  people: List<Person>,
  publicly_traded: List<Traded>,
  left_out_by_threshold: List<LeftOut>,
  declared_different: List<Pair>,
  unexplained: Text,
  note_on_unexplained: Text,
  holdings: List<Holding>,
}

// Only those who have a ground have their details passed on.
data Person is Json {
  name: Text,
  share: Text,
  controlled_stake: Text,
  grounds: List<Ground>,
  control_description: Text?,
  job_title: Text?,
  details: Details?,
}

data Traded is Json { name: Text, exchange: Text, share: Text }
data LeftOut is Json { name: Text, share: Text }
data Pair is Json { first: Text, second: Text }
data Holding is Json { owner: Text, stake: Text, company: Text }

// Returns none unless the declaration is finished.
pub fn to_json(declared: Declaration) -> Text? {
  claim (result is none) == (declared.finished_on() is none)
  claim if result is some(text) {
    report_on(declared) is some(report)
      and json.value_of(text) == json.value_of(json.encode(report))
  }

  json.pretty(json.encode(try report_on(declared)))
}

fn report_on(declared: Declaration) -> Report? {
  claim result?.signed_on == declared.finished_on()
  claim if result is some(report) {
    report.business == declared.form.structure.name(business)
      and report.signed_by == declared.form.signer
      and report.threshold == as_ratio(declared.threshold.line)
      and report.threshold_rule == declared.form.rule
      and report.unexplained == as_ratio(declared.owned.unexplained())
      and lists_people(report.people, declared)
      and lists_traded(report.publicly_traded, declared)
      and lists_lookalikes(report.declared_different, declared)
      and lists_holdings(report.holdings, declared)
  }

  claim if result is some(report) {
    report.left_out_by_threshold == declared.left_out()
      .map(person => LeftOut { name: person.name, share: as_ratio(person.share) })
  }

  // The provider always gets someone's details.
  claim if result is some(report) { report.people.any(it => it.details is not none) } by {
    if result is some(report) { someone_is_sent(report.people, declared) }
  }

  // Nobody who owns or controls more than 25% is passed over in silence.
  claim every person in declared.owned.people {
    if result is some(report) and declared.is_over_a_quarter(person.id) {
      report.people.any(it => it.name == person.name and it.details is not none)
        or report.left_out_by_threshold.any(it => it.name == person.name)
    }
  } by {
    if result is some(report) { each_ground_is_sent(report.people, declared) }
  }

  form = declared.form
  unexplained = declared.owned.unexplained()
  Report {
    business: form.structure.name(business),
    signed_by: form.signer,
    signed_on: try declared.finished_on(),
    threshold: as_ratio(declared.threshold.line),
    threshold_rule: declared.threshold.rule,
    people: people(declared),
    publicly_traded: publicly_traded(declared),
    left_out_by_threshold: declared.left_out()
      .map(person => LeftOut { name: person.name, share: as_ratio(person.share) }),
    declared_different: declared_different(declared),
    unexplained: as_ratio(unexplained),
    note_on_unexplained: if unexplained.is_positive() { form.note_on_unexplained } else { "" },
    holdings: holdings(declared),
  }
}

// Each person who has a holding or a ground is there, and nobody else is.
spec fn lists_people(sent: [Person], declared: Declaration) -> Bool {
  mentioned = declared.owned.people.filter(person => not declared.is_unneeded_manager(person.id))
  sent.size == mentioned.size
    and every at, person in mentioned { is_entry_for(sent[at], person, declared) }
}

// Everyone has their own figures and grounds, and their own details just if they have a ground.
spec fn is_entry_for(sent: Person, person: ownership.Person, declared: Declaration) -> Bool {
  listed = declared.form.structure
  sent.name == person.name
    and sent.share == as_ratio(person.share)
    and sent.controlled_stake == as_ratio(person.controlled_stake)
    and sent.grounds == Ground.all.filter(ground => declared.applies_to(person.id, ground))
    and is_given_if(
      declared.applies_to(person.id, :other_control),
      sent.control_description,
      listed.description(person.id, :other_control),
    )
    and is_given_if(
      declared.applies_to(person.id, :senior_manager),
      sent.job_title,
      listed.description(person.id, :senior_manager),
    )
    and is_given_if(
      declared.has_ground(person.id),
      sent.details,
      declared.form.details_of(person.id),
    )
}

spec fn is_given_if<T: Equal>(is_due: Bool, sent: T?, value: T) -> Bool {
  if is_due { sent == value } else { sent is none }
}

proof fn each_ground_is_sent(sent: [Person], declared: Declaration) {
  require lists_people(sent, declared)
  claim every person in declared.owned.people {
    if declared.has_ground(person.id) {
      sent.any(it => it.name == person.name and it.details is not none)
    }
  }

  mentioned = declared.owned.people.filter(person => not declared.is_unneeded_manager(person.id))
  prove every person in declared.owned.people {
    if declared.has_ground(person.id) { mentioned.has(person) }
  }
}

proof fn someone_is_sent(sent: [Person], declared: Declaration) {
  require lists_people(sent, declared) and declared.identifies_someone()
  claim sent.any(it => it.details is not none)

  declaration.people_are_the_persons(declared)
  each_ground_is_sent(sent, declared)
  prove every id: Id {
    if declared.has_ground(id) { declared.form.structure.is_person(id) }
  }
}

fn people(declared: Declaration) -> List<Person> {
  claim lists_people(result, declared)

  declared.owned.people
    .filter(person => declared.mentions(person))
    .map(person => entry_for(person, declared))
}

fn entry_for(person: ownership.Person, declared: Declaration) -> Person {
  claim if declared.owned.people.has(person) { is_entry_for(result, person, declared) }

  listed = declared.form.structure
  Person {
    name: person.name,
    share: as_ratio(person.share),
    controlled_stake: as_ratio(person.controlled_stake),
    grounds: declared.grounds(person),
    control_description: if declared.applies(person, :other_control) {
      listed.description(person.id, :other_control)
    } else {
      none
    },
    job_title: if declared.applies(person, :senior_manager) {
      listed.description(person.id, :senior_manager)
    } else {
      none
    },
    details: if declared.needs_details(person) {
      declared.form.details_of(person.id)
    } else {
      none
    },
  }
}

// Each marked company is there with its own share, in the order of the sections, and no other is.
spec fn lists_traded(sent: [Traded], declared: Declaration) -> Bool {
  listed = declared.form.structure
  traded = declared.owned.companies.filter(company => listed.is_traded(company.id))
  sent.size == traded.size and every at, company in traded {
    sent[at].name == listed.name(company.id)
      and listed.exchanges.get(company.id) == sent[at].exchange
      and sent[at].share == as_ratio(company.own_share)
  }
}

fn publicly_traded(declared: Declaration) -> List<Traded> {
  claim lists_traded(result, declared)

  declared.owned.publicly_traded().map(company => Traded {
    name: company.name,
    exchange: company.exchange else panic("it's marked"),
    share: as_ratio(company.own_share),
  })
}

// The provider hears of every two declared names that are alike, and of no others.
spec fn lists_lookalikes(sent: [Pair], declared: Declaration) -> Bool {
  listed = declared.form.structure
  (every first: Id {
    every second: Id {
      if is_declared_pair(declared, first, second) { sent.has(named(listed, first, second)) }
    }
  })
    and every pair in sent {
      any ids in declared.form.told_apart {
        is_declared_pair(declared, ids.0, ids.1) and pair == named(listed, ids.0, ids.1)
      }
    }
}

spec fn is_declared_pair(declared: Declaration, first: Id, second: Id) -> Bool {
  lookalikes.is_pair(declared.form.structure, first, second)
    and not declared.is_unneeded_manager(first)
    and not declared.is_unneeded_manager(second)
}

fn declared_different(declared: Declaration) -> List<Pair> {
  claim if declared.finished_on() is not none { lists_lookalikes(result, declared) }

  declared.told_apart().map(pair => named(declared.form.structure, pair.0, pair.1))
}

fn named(listed: Structure, first: Id, second: Id) -> Pair {
  Pair { first: listed.name(first), second: listed.name(second) }
}

// Each listed holding is there once, with the stake that was typed, and there are no others. They
// come in the order in which they're followed.
spec fn lists_holdings(sent: [Holding], declared: Declaration) -> Bool {
  listed = declared.form.structure
  in_order = declared.owned.trace.flows.map(flow => flow.link.holding)
  is_permutation(in_order, listed.holdings)
    and sent.size == in_order.size
    and every at, held in in_order {
      sent[at].owner == listed.name(held.owner)
        and sent[at].company == listed.name(held.company)
        and stake.try_parse(held.stake) is some(part)
        and sent[at].stake == as_ratio(part)
    }
}

fn holdings(declared: Declaration) -> List<Holding> {
  claim if declared.owned.follows_every_holding() { lists_holdings(result, declared) }

  listed = declared.form.structure
  declared.owned.trace.flows.map(flow => Holding {
    owner: listed.name(flow.link.holding.owner),
    stake: as_ratio(flow.link.stake),
    company: listed.name(flow.link.holding.company),
  })
}
