// The sentences that more than one part of the page uses.
import ./declaration { Blocker, Declaration }
import ./structure { RoleKind, Structure }
import ./walk { Circle }

// Names a circle, as in "A owns part of B, which owns part of A."
pub fn circle_sentence(listed: Structure, circle: Circle) -> Text {
  first = listed.name(circle.holdings[0].owner)
  if circle.holdings.size == 1 { return "{first} owns part of itself." }
  owned = circle.holdings.map(holding => listed.name(holding.company)).join(", which owns part of ")
  "{first} owns part of {owned.strip_suffix(".") else owned}."
}

pub fn blocker_sentence(declared: Declaration, blocker: Blocker) -> Text {
  listed = declared.form.structure
  match blocker {
    :circle(circle) => "Circular ownership: {circle_sentence(listed, circle)}"
    :no_business_name => "The business needs a name."
    :no_shareholders => "No shareholders are listed."
    :unreadable_stake(held) =>
      "The stake of {listed.name(held.owner)} in {listed.name(held.company)} needs correcting."
    :overlisted(company) =>
      "The stakes in {company.name} add up to {declared.threshold.show(company.listed)}."
    :no_exchange(company) => "Name the exchange where {company.name} is traded."
    :doubt(first, second) =>
      "Are {listed.name(first)} and {listed.name(second)} the same {listed.party(first).kind.name}?"
    :no_manager => "Nobody else qualifies, so name a senior manager."
    :undescribed(role) => match role.kind {
      :other_control => "Say how {listed.name(role.person)} controls the business."
      :senior_manager => "Give the job title of {listed.name(role.person)}."
    }
    :missing_details(person) => "The details of {person.name} aren't complete."
  }
}

// `label` and `advice` are for the role's description.
pub data RoleWords { title: Text, label: Text, advice: Text, half_typed: Text }

pub fn for_role(kind: RoleKind) -> RoleWords {
  match kind {
    :other_control => RoleWords {
      title: "Control by other means",
      label: "Means of control",
      advice: "Say how they control the business.",
      half_typed: "Someone who controls by other means is typed in, but not added.",
    }
    :senior_manager => RoleWords {
      title: "Senior manager",
      label: "Job title",
      advice: "Enter their job title.",
      half_typed: "A senior manager is typed in, but not added.",
    }
  }
}
