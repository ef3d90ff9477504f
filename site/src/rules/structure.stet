// Who holds what and who has a role, as the applicant has listed it. A name stands for one party
// wherever it's typed, which is how two routes come to reach the same person.
import graph
import json { Json }
import ./spelling { is_filled_in, name_key, tidy }

pub type Id = Int

// The business that's applying.
pub const business: Id = 0

pub type Kind = person | company
pub data Party { name: Text, kind: Kind }

// `owner` holds a stake in `company`. The stake is kept as it was typed, so it may not read yet.
pub data Holding { key id: Id, company: Id, owner: Id, stake: Text }

pub type RoleKind = other_control | senior_manager

// `description` says how the person controls the business, or is a manager's job title.
pub data Role { key id: Id, kind: RoleKind, person: Id, description: Text }

pub Kind is Json
pub Party is Json
pub Holding is Json
pub RoleKind is Json
pub Role is Json

pub table Refusal  | advice: Str {
  no_name          | "Enter a name."
  is_a_person      | "A person in this form already has that name."
  is_a_company     | "A company in this form already has that name."
  already_listed   | "They're already listed here. Change their stake instead."
  has_shareholders | "Remove this company's shareholders first."
  not_a_person     | "That's a company, and only a person can have a role."
  already_named    | "They already have this role."
  has_role         | "A company can't have a role. Remove their role on the People step first."
  is_traded        | "A person can't be publicly traded. Remove the mark in this company's section first."
  gone             | "That's no longer in the form."
}

pub type Structure {
  pub readonly parties: Map<Id, Party>,
  pub readonly holdings: List<Holding>,
  pub readonly roles: List<Role> = [],
  // The companies that are marked as publicly traded, each with its exchange as it was typed.
  pub readonly exchanges: Map<Id, Text> = Map(),
  next_id: Id,
}
  // Nobody is in the form twice under one name.
  // allow(slow-guard): the parties are typed in by hand, so there are few.
  claim every id, party in @parties {
    every other_id, other in @parties {
      id == other_id or name_key(party.name) != name_key(other.name)
    }
  }
  // Only a company has shareholders. A person's share would otherwise be counted twice.
  claim @parties.get(business)?.kind == :company
  claim every holding in @holdings {
    @parties.get(holding.company)?.kind == :company and @parties.has(holding.owner)
  }
  // An id picks out one holding, so a change to one row can't land on another.
  // allow(slow-guard): the holdings are typed in by hand too.
  claim every later in 0..@holdings.size {
    every earlier in 0..later { @holdings[earlier].id != @holdings[later].id }
  }
  claim every id, _ in @parties { id < @next_id }
  claim every holding in @holdings { holding.id < @next_id }
  // Only a person has a role, an id picks out one role, and there's at most one manager.
  claim every role in @roles {
    @parties.get(role.person)?.kind == :person and role.id < @next_id
  }
  // allow(slow-guard): so are the roles.
  claim every later in 0..@roles.size {
    every earlier in 0..later {
      @roles[earlier].id != @roles[later].id
        and (@roles[earlier].kind != :senior_manager or @roles[later].kind != :senior_manager)
    }
  }
  // Neither a person nor the business is ever marked.
  claim every id, _ in @exchanges { id != business and @parties.get(id)?.kind == :company }

pub Structure is Json

pub fn Structure.new() -> Structure {
  var parties = Map<Id, Party>()
  parties[business] = Party { name: "", kind: :company }
  Structure { parties, holdings: [], next_id: business + 1 }
}

pub fn Structure.party(self, id: Id) -> read Party { @parties.get(id) else panic("no such party") }

// Only the business can be without a name.
pub fn Structure.name(self, id: Id) -> Text {
  name = @party(id).name
  if name.is_empty() { "Your business" } else { name }
}

pub fn Structure.is_person(self, id: Id) -> Bool { @parties.get(id)?.kind == :person }
pub spec fn Structure.is_company(self, id: Id) -> Bool { @parties.get(id)?.kind == :company }

pub fn Structure.has_holding(self, id: Id) -> Bool { @holdings.any(holding => holding.owner == id) }
pub fn Structure.has_role(self, id: Id) -> Bool { @roles.any(role => role.person == id) }

pub fn Structure.is_traded(self, id: Id) -> Bool { @exchanges.has(id) }

pub fn Structure.is_named_as(self, id: Id, kind: RoleKind) -> Bool {
  @roles.any(role => role.person == id and role.kind == kind)
}

// Someone can have a role twice, if two entries for them were combined.
pub fn Structure.description(self, id: Id, kind: RoleKind) -> Text {
  @roles
    .filter(role => role.person == id and role.kind == kind)
    .map(role => role.description)
    .join("; ")
}

pub fn Structure.manager(self) -> Role? { @roles.first_where(role => role.kind == :senior_manager) }

pub fn Structure.find(self, name: Str) -> Id? {
  claim if result is some(id) {
    @parties.has(id) and name_key(@party(id).name) == name_key(name)
  }

  claim if result is none {
    every _, party in @parties { name_key(party.name) != name_key(name) }
  }

  claim every id, party in @parties {
    if name_key(party.name) == name_key(name) { result == id }
  }

  wanted = name_key(name)
  for id, party in @parties {
    if name_key(party.name) == wanted { return id }
  }

  none
}

pub fn Structure.shareholders(self, company: Id) -> List<Holding> {
  @holdings.filter(holding => holding.company == company)
}

// The names in the form that could be listed as further shareholders of this company.
pub fn Structure.candidates(self, company: Id, kind: Kind) -> List<Text> {
  taken = [company] + @shareholders(company).map(holding => holding.owner)
  @parties.keys()
    .filter(id => @party(id).kind == kind and not taken.has(id))
    .map(id => @party(id).name)
    .filter(name => not name.is_empty())
}

// The people in the form who could be given this role.
pub fn Structure.nominees(self, kind: RoleKind) -> List<Text> {
  @parties.keys()
    .filter(id => @is_person(id) and not @is_named_as(id, kind))
    .map(id => @party(id).name)
}

pub fn name_taken_by(kind: Kind) -> Refusal {
  if kind == :person { :is_a_person } else { :is_a_company }
}

// Lists a shareholder, who is a party that's already in the form if one has that name.
pub fn Structure.add(edit self, company: Id, shareholder: Party, stake: Str) {
  claim succeeds == (old self).can_list(company, shareholder)
  claim if fails { identical(self, old self) }
  claim if succeeds {
    @holdings.last() is some(added)
      and @holdings == old @holdings + [added]
      and added.company == company
      and added.stake == stake
      and @party(added.owner).kind == shareholder.kind
      and is_namesake(@party(added.owner), shareholder)
      and every id, _ in @parties { id == added.owner or (old @parties).has(id) }
  }

  claim every id, party in old @parties { @parties.get(id) == party }
  claim @roles == old @roles and @exchanges == old @exchanges

  name = tidy(shareholder.name)
  if name.is_empty() { fail Refusal.no_name }
  if @parties.get(company)?.kind != :company { fail Refusal.gone }

  known = @find(name)
  if known is some(id) {
    if @party(id).kind != shareholder.kind { fail name_taken_by(@party(id).kind) }
    if @shareholders(company).any(holding => holding.owner == id) { fail Refusal.already_listed }
  } else {
    @parties[@next_id] = Party { name, kind: shareholder.kind }
  }

  @holdings.push(Holding { id: @next_id, company, owner: known else @next_id, stake })
  @next_id += 1
}

spec fn is_namesake(known: Party, typed: Party) -> Bool {
  name_key(known.name) == name_key(tidy(typed.name))
}

spec fn Structure.can_list(self, company: Id, shareholder: Party) -> Bool {
  not tidy(shareholder.name).is_empty()
    and @parties.get(company)?.kind == :company
    and every id, party in @parties {
      if is_namesake(party, shareholder) {
        party.kind == shareholder.kind
          and every holding in @holdings { holding.company != company or holding.owner != id }
      }
    }
}

pub fn Structure.set_stake(edit self, holding_id: Id, stake: Str) {
  claim identical(@parties, old @parties) and @holdings.size == old @holdings.size
  claim @roles == old @roles and @exchanges == old @exchanges
  claim every at, was in old @holdings {
    @holdings[at] == if was.id == holding_id { Holding { ..was, stake } } else { was }
  }

  at = @holdings.find_where(holding => holding.id == holding_id) else return
  @holdings[at].stake = stake
}

// Marks a company as publicly traded, or changes its exchange.
pub fn Structure.mark(edit self, company: Id, exchange: Str) {
  claim identical(self, Structure { ..old self, exchanges: @exchanges })
  claim every id: Id {
    is_marked = id == company and id != business and @is_company(id)
    if is_marked {
      @exchanges.get(id) == exchange
    } else {
      @exchanges.get(id) == (old @exchanges).get(id)
    }
  }

  if company == business or @parties.get(company)?.kind != :company { return }
  @exchanges[company] = exchange
}

pub fn Structure.unmark(edit self, company: Id) {
  claim identical(self, Structure { ..old self, exchanges: @exchanges })
  claim every id: Id {
    @exchanges.get(id) == if id == company { none } else { (old @exchanges).get(id) }
  }

  @exchanges.retain((id, _) => id != company)
}

// Every figure is worked out from the structure, so none is changed by a mark that's removed again.
pub proof fn unmarking_undoes_marking(before: Structure, company: Id, exchange: Str) {
  require not before.is_traded(company)
  claim before.marked_and_unmarked(company, exchange) == before
}

fn Structure.marked_and_unmarked(self, company: Id, exchange: Str) -> Structure {
  var after = copy self
  after.mark(company, exchange)
  after.unmark(company)
  after
}

// Removes a holding, along with every party that was linked to the business only through it and has
// no role.
pub fn Structure.remove(edit self, holding_id: Id) {
  claim @is_without(old self, holding_id)

  @holdings.retain(holding => holding.id != holding_id)
  linked = @linked_parties()
  spec others = @holdings
  @holdings.retain(holding => linked.has(holding.company) and linked.has(holding.owner))
  @parties.retain((id, _) => linked.has(id) or @roles.any(role => role.person == id))
  @exchanges.retain((id, _) => linked.has(id))

  // This steadies the proof that each holding still has its owner.
  prove every holding in @holdings { linked.has(holding.owner) and @parties.has(holding.owner) }
  prove @keeps_marks_of(old self)
  proof filter_same(
    others,
    it => linked.has(it.company) and linked.has(it.owner),
    it => @parties.has(it.company),
  )
}

// Whether this is `before` less one holding, and less just those without a role whom that cuts off.
pub spec fn Structure.is_without(self, before: Structure, holding_id: Id) -> Bool {
  others = before.holdings.filter(holding => holding.id != holding_id)
  @roles == before.roles
    and @keeps_marks_of(before)
    and @holdings == others.filter(holding => @parties.has(holding.company))
    and every id: Id {
      @parties.get(id)
        == if is_linked(others, id) or before.has_role(id) { before.parties.get(id) } else { none }
    }
}

// Each party that's still here is marked just as it was.
spec fn Structure.keeps_marks_of(self, before: Structure) -> Bool {
  every id, _ in @parties { @exchanges.get(id) == before.exchanges.get(id) }
}

// The linked parties are the smallest group that has the business and its members' shareholders.
spec fn is_linked(holdings: [Holding], id: Id) -> Bool {
  every group: Set<Id> {
    if is_whole_group(holdings, group) { group.has(id) }
  }
}

spec fn is_whole_group(holdings: [Holding], group: Set<Id>) -> Bool {
  group.has(business) and every holding in holdings {
    if group.has(holding.company) { group.has(holding.owner) }
  }
}

fn Structure.linked_parties(self) -> Set<Id> {
  claim is_whole_group(@holdings, result)
  claim every id: Id { result.has(id) == is_linked(@holdings, id) }

  linked = graph.reachable([business], id => @shareholders(id).map(holding => holding.owner))
  prove is_whole_group(@holdings, linked)
  proof found_are_linked(@holdings, linked.keys(), linked.keys().size)
  linked
}

// A search that only ever goes from a company to its shareholders finds only linked parties.
proof fn found_are_linked(holdings: [Holding], found: [Id], count: Int) {
  require 0 <= count <= found.size
  require every at, id in found {
    id == business or any earlier in 0..at {
      any holding in holdings { holding.company == found[earlier] and holding.owner == id }
    }
  }

  claim every at in 0..count { is_linked(holdings, found[at]) }

  if count > 0 { found_are_linked(holdings, found, count - 1) }
}

// Gives a role to the person who has this name, or else to a new one.
pub fn Structure.appoint(edit self, kind: RoleKind, typed_name: Str, description: Str) {
  claim succeeds == (old self).can_appoint(kind, typed_name)
  claim if fails { identical(self, old self) }
  claim if succeeds {
    @roles.last() is some(added)
      and @roles == old @roles + [added]
      and added.kind == kind
      and added.description == description
      and name_key(@party(added.person).name) == name_key(tidy(typed_name))
      and every id, _ in @parties { id == added.person or (old @parties).has(id) }
  }

  claim every id, party in old @parties { @parties.get(id) == party }
  claim @holdings == old @holdings and @exchanges == old @exchanges

  name = tidy(typed_name)
  if name.is_empty() { fail Refusal.no_name }

  known = @find(name)
  if known is some(id) and not @is_person(id) { fail Refusal.not_a_person }
  if @roles.any(role => role.kind == kind and (kind == :senior_manager or known == role.person)) {
    fail Refusal.already_named
  }

  if known is none { @parties[@next_id] = Party { name, kind: :person } }
  @roles.push(Role { id: @next_id, kind, person: known else @next_id, description })
  @next_id += 1
}

spec fn Structure.can_appoint(self, kind: RoleKind, name: Str) -> Bool {
  not tidy(name).is_empty()
    and (kind != :senior_manager or @manager() is none)
    and every id, party in @parties {
      if name_key(party.name) == name_key(tidy(name)) {
        party.kind == :person and not @is_named_as(id, kind)
      }
    }
}

pub fn Structure.describe(edit self, role_id: Id, description: Str) {
  claim identical(@parties, old @parties) and @holdings == old @holdings
  claim @exchanges == old @exchanges
  claim @roles.size == old @roles.size and every at, was in old @roles {
    @roles[at] == if was.id == role_id { Role { ..was, description } } else { was }
  }

  at = @roles.find_where(role => role.id == role_id) else return
  @roles[at].description = description
}

// Removes a role, and its person too if that leaves them with neither a holding nor a role.
pub fn Structure.dismiss(edit self, role_id: Id) {
  claim @is_without_role(old self, role_id)

  person = (@roles.first_where(role => role.id == role_id) else return).person
  @roles.retain(role => role.id != role_id)
  if not @has_holding(person) and not @has_role(person) { @parties.retain((id, _) => id != person) }
}

pub spec fn Structure.is_without_role(self, before: Structure, role_id: Id) -> Bool {
  @roles == before.roles.filter(role => role.id != role_id)
    and @holdings == before.holdings
    and @exchanges == before.exchanges
    and every id: Id {
      had_it = before.roles.any(role => role.id == role_id and role.person == id)
      leaves = had_it and not @has_holding(id) and not @has_role(id)
      @parties.get(id) == if leaves { none } else { before.parties.get(id) }
    }
}

// Corrects a party's name or kind, everywhere that it appears.
pub fn Structure.correct(edit self, id: Id, corrected: Party) {
  claim if fails { identical(self, old self) }
  claim @holdings == old @holdings and @roles == old @roles and @exchanges == old @exchanges
  claim if succeeds {
    @parties.get(id) == Party { ..corrected, name: tidy(corrected.name) }
  }

  claim every other: Id {
    other == id or @parties.get(other) == (old @parties).get(other)
  }

  name = tidy(corrected.name)
  if not @parties.has(id) { fail Refusal.gone }
  if name.is_empty() and id != business { fail Refusal.no_name }
  if corrected.kind == :person and @is_traded(id) { fail Refusal.is_traded }
  if corrected.kind == :person and not @is_leaf(id) { fail Refusal.has_shareholders }
  if corrected.kind == :company and @has_role(id) { fail Refusal.has_role }
  if @find(name) is some(other) and other != id { fail name_taken_by(@party(other).kind) }
  @parties[id] = Party { name, kind: corrected.kind }
}

fn Structure.is_leaf(self, id: Id) -> Bool {
  id != business and @holdings.all(holding => holding.company != id)
}

// A duplicate can't have shareholders of its own, since the two lists would count shares twice.
pub fn Structure.can_combine(self, duplicate: Id, kept: Id) -> Bool {
  claim if result { @is_person(duplicate) == @is_person(kept) }
  claim if @is_person(duplicate) and @is_person(kept) { result == (duplicate != kept) }

  duplicate != kept
    and @is_leaf(duplicate)
    and @parties.has(kept)
    and @parties.get(duplicate)?.kind == @parties.get(kept)?.kind
}

// Says which of two entries for one party is the duplicate, and which is kept. `first` is the one
// that was listed first.
pub fn Structure.duplicate_and_kept(self, first: Id, second: Id) -> (Id, Id)? {
  claim if result is some((duplicate, kept)) { @can_combine(duplicate, kept) }
  claim if first != second
      and @parties.has(first)
      and @parties.get(first)?.kind == @parties.get(second)?.kind {
    match (@is_leaf(first), @is_leaf(second)) {
      (_, true) => result == (second, first)
      (true, false) => result == (first, second)
      (false, false) => result is none
    }
  }

  // Combining never takes away the business, or a list of shareholders.
  claim if result is some((duplicate, _)) {
    duplicate != business and every holding in @holdings { holding.company != duplicate }
  }

  if @can_combine(second, first) { return (second, first) }
  if @can_combine(first, second) { (first, second) } else { none }
}

// Giving a party the name of another is a way to say that they're the same. This finds that other.
pub fn Structure.twin_of(self, id: Id, corrected: Party) -> Id? {
  // Combining with the twin leaves the party that the applicant asked for.
  claim if result is some(twin) {
    @party(twin).kind == corrected.kind and name_key(@party(twin).name) == name_key(corrected.name)
  }

  other = try @find(corrected.name)
  if @party(other).kind != corrected.kind { return none }
  if @can_combine(id, other) and not tidy(corrected.name).is_empty() { other } else { none }
}

// Makes two entries for the same party into one, which has the stakes, roles and mark of both.
pub fn Structure.combine(edit self, duplicate: Id, kept: Id) {
  claim if (old self).can_combine(duplicate, kept) {
    @is_combined(old self, duplicate, kept)
  } else {
    identical(self, old self)
  }

  if not @can_combine(duplicate, kept) { return }
  @holdings = @holdings.map(holding => Holding {
    ..holding,
    owner: if holding.owner == duplicate { kept } else { holding.owner },
  })

  @roles = @roles.map(role => Role {
    ..role,
    person: if role.person == duplicate { kept } else { role.person },
  })

  has_own = @exchanges.get(kept) is some(own) and is_filled_in(own)
  if @exchanges.swap_remove(duplicate) is some(exchange) and kept != business and not has_own {
    @exchanges[kept] = exchange
  }

  @parties.retain((id, _) => id != duplicate)
}

// Whether this is `before` with the duplicate gone, and all that it had handed to `kept`.
pub spec fn Structure.is_combined(self, before: Structure, duplicate: Id, kept: Id) -> Bool {
  @holdings.size == before.holdings.size
    and (every at, was in before.holdings {
      @holdings[at] == if was.owner == duplicate { Holding { ..was, owner: kept } } else { was }
    })
    and @roles.size == before.roles.size
    and (every at, was in before.roles {
      @roles[at] == if was.person == duplicate { Role { ..was, person: kept } } else { was }
    })
    and @has_marks_combined(before, duplicate, kept)
    and every id: Id {
      @parties.get(id) == if id == duplicate { none } else { before.parties.get(id) }
    }
}

// The kept company's own exchange stands if it's filled in, and the business takes no mark.
spec fn Structure.has_marks_combined(self, before: Structure, duplicate: Id, kept: Id) -> Bool {
  has_own = before.exchanges.get(kept) is some(own) and is_filled_in(own)
  takes_other = before.is_traded(duplicate) and kept != business and not has_own
  every id, _ in @parties {
    @exchanges.get(id)
      == before.exchanges.get(if id == kept and takes_other { duplicate } else { id })
  }
}
