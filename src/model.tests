// A plain model of one incident, and random commands for it. It keeps a set of unread items for
// each person, where the real code compares entry numbers.
import random
import ./change { Change, ItemId }
import ./item { Status }
import ./rejection { Rejection }
import ./words { Name }

pub const people: List<Name> = ["ann", "bob", "cy", "dee"]
const role_names: List<Name> = ["commander", "comms"]

pub data Offer { role: Name, from: Name, to: Name, choices: Map<Int, Name> = Map() }

pub data Model {
  latest: Int = 1,
  is_closed: Bool = false,
  present: Set<Name> = Set.of(["ann"]),
  ever_present: Set<Name> = Set.of(["ann"]),
  holders: Map<Name, Name> = Map.of_pairs([("commander", "ann")]),
  owners: Map<Int, Name> = Map(),  // Open actions and temporary fixes.
  statuses: Map<Int, Status> = Map(),
  changed: Map<Int, Int> = Map(),       // The entry that changed each item last.
  links: Set<(Int, Int)> = Set(),       // An item, and a finding that it rests on while it's open.
  last_owners: Map<Int, Name> = Map(),  // It stays when an item ends.
  offers: List<Offer> = [],
  unread: Set<(Name, Int)> = Set(),
  on_screen: Set<(Name, Int)> = Set(),  // In a briefing on that screen, and unchanged since.
}

fn Model.touch(edit self, by: Name, id: Int) {
  @changed[id] = @latest
  @on_screen.retain(pair => pair.1 != id)
  for person in people {
    if person == by { @unread.swap_remove((person, id)) } else { @unread.add((person, id)) }
  }
}

// An item counts as read only if this screen has shown it as it stands.
pub fn Model.acknowledge(edit self, person: Name, screen: Name, through: Int) {
  @unread.retain(((reader, id)) => {
    not (reader == person and @on_screen.has((screen, id)) and @changed[id] <= through)
  })
}

pub fn Model.unread_by(self, person: Name) -> List<Int> {
  @statuses.keys().filter(id => @unread.has((person, id)))
}

pub fn Model.owned_by(self, person: Name) -> List<Int> {
  @owners.keys().filter(id => @owners[id] == person)
}

pub fn Model.with_status(self, status: Status) -> List<Int> {
  @statuses.keys().filter(id => @statuses[id] == status)
}

pub fn Model.findings_under(self, id: Int) -> List<Int> {
  if not @owners.has(id) { return [] }
  @links.keys().filter(link => link.0 == id).map(link => link.1).sorted()
}

pub fn Model.work_on(self, finding: Int) -> List<Int> {
  @owners.keys().filter(id => @links.has((id, finding))).sorted()
}

pub fn Model.is_in_doubt(self, id: Int) -> Bool {
  @findings_under(id).any(finding => @statuses[finding] is :retracted)
}

pub fn Model.findings(self) -> List<Int> { @with_status(:finding) + @with_status(:retracted) }

// Returns the first reason for which NOTES.md refuses this link.
fn Model.link_refusal(self, id: Int, finding: Int) -> Rejection? {
  if not @owners.has(id) { return :not_open }
  if not @findings().has(finding) { return :not_a_finding }
  if @links.has((id, finding)) { return :already_linked }
  if @findings_under(id).size == 5 { :too_many_links } else { none }
}

pub fn Model.ended(self) -> List<Int> { @last_owners.keys().filter(id => not @owners.has(id)) }

fn Model.is_fix(self, id: Int) -> Bool {
  @statuses[id] is :temporary_fix | :removed_fix | :adopted_fix
}

// Returns the first reason for which NOTES.md refuses to reopen this.
fn Model.reopen_refusal(self, id: Int) -> Rejection? {
  if not @ended().has(id) { return :not_ended }
  if @is_closed and @is_fix(id) { :closed } else { none }
}

pub fn Model.offer_to(self, person: Name) -> Offer? {
  @offers.first_where(offer => offer.to == person)
}

pub fn Model.undecided(self, offer: Offer) -> List<Int> {
  @owned_by(offer.from).sorted().filter(id => {
    not (offer.choices.get(id) is some(owner) and @present.has(owner))
  })
}

fn Model.is_busy(self, person: Name) -> Bool {
  @offers.any(offer => offer.from == person or offer.to == person)
}

fn Model.can_start(self, role: Name, to: Name) -> Bool {
  from = @holders.get(role) else return false
  from != to and @present.has(to) and not @is_busy(from) and not @is_busy(to)
}

pub fn Model.allows(self, by: Name, change: Change) -> Bool {
  if change is :join { return not @present.has(by) }
  if not @present.has(by) { return false }
  if change is :cancel(role) { return @offers.any(offer => offer.role == role) }
  if @offer_to(by) is some(offer) { return @read_back_allows(offer, change) }

  match change {
    :close =>
      not @is_closed and @holders["commander"] == by and @with_status(:temporary_fix).is_empty()
    :leave => @owned_by(by).is_empty() and not @holders.values().has(by)
    :take_role(role) => not @holders.has(role)
    :release_role(role) =>
      role != "commander" and @holders.get(role) == by and @offers.all(offer => offer.role != role)
    :add_finding(_) | :add_fix(_) => not @is_closed
    :add_action(owner, _) => not @is_closed and @present.has(owner)
    :retract(id, _) => @statuses.get(id) == :finding
    :assign(id, owner) => @owners.has(id) and @owners[id] != owner and @present.has(owner)
    :link(id, finding) => @link_refusal(id, finding) is none
    :unlink(id, finding, _) => @findings_under(id).has(finding)
    :finish_action(id, note) =>
      @statuses.get(id) == :open_action and (note is not none or not @is_in_doubt(id))
    :drop_action(id, _) => @statuses.get(id) == :open_action
    :remove_fix(id, _) => @statuses.get(id) == :temporary_fix
    :adopt_fix(id, _) => @statuses.get(id) == :temporary_fix and not @is_in_doubt(id)
    :reopen(id, _) => @reopen_refusal(id) is none
    :offer(role, to) => @holders.get(role) == by and @can_start(role, to)
    :take_over(role) => @can_start(role, by)
    else => false
  }
}

fn Model.read_back_allows(self, offer: Offer, change: Change) -> Bool {
  agenda = @owned_by(offer.from)
  match change {
    :decide(id, owner) => agenda.has(id) and not @unread.has((offer.to, id)) and @present.has(owner)
    :confirm(role) => role == offer.role
      and @unread.keys().all(pair => pair.0 != offer.to)
      and agenda.all(id => offer.choices.get(id) is some(owner) and @present.has(owner))
    else => false
  }
}

// The reason for a refusal has to be true, and has to be something that this change needs.
pub fn Model.is_obstacle(self, by: Name, change: Change, reason: Rejection) -> Bool {
  if change is :open(_) { return reason is :incident_exists }
  if change is :join { return reason is :already_joined }

  offer = @offer_to(by)
  match (reason, change) {
    (:not_joined, _) => not @present.has(by)
    (:in_read_back, :decide(_, _) | :confirm(_) | :cancel(_)) => false
    (:in_read_back, _) => offer is not none
    (:closed, :close | :add_finding(_) | :add_action(_, _) | :add_fix(_)) => @is_closed
    (:not_commander, :close) => @holders["commander"] != by
    (:fixes_remain, :close) => not @with_status(:temporary_fix).is_empty()
    (:holds_role, :leave) => @holders.values().has(by)
    (:owns_items, :leave) => not @owned_by(by).is_empty()
    (:role_held, :take_role(role)) => @holders.has(role)
    (:role_vacant, :take_over(role)) => not @holders.has(role)
    (:not_holder, :release_role(role) | :offer(role, _)) => @holders.get(role) != by
    (:needs_commander, :release_role(role)) => role == "commander"
    (:not_a_responder, :add_action(to, _) | :assign(_, to) | :offer(_, to) | :decide(_, to)) =>
      not @present.has(to)
    (:not_open, :assign(id, _) | :unlink(id, _, _)) => not @owners.has(id)
    (:not_linked, :unlink(id, finding, _)) => @owners.has(id) and not @links.has((id, finding))
    (_, :link(id, finding)) => @link_refusal(id, finding) == reason
    (_, :reopen(id, _)) => @reopen_refusal(id) == reason
    (:already_owner, :assign(id, owner)) => @owners.get(id) == owner
    (:not_a_finding, :retract(id, _)) => @statuses.get(id) != :finding
    (:not_an_action, :finish_action(id, _) | :drop_action(id, _)) =>
      @statuses.get(id) != :open_action
    (:not_a_fix, :remove_fix(id, _) | :adopt_fix(id, _)) => @statuses.get(id) != :temporary_fix
    (:in_doubt, :finish_action(id, none)) => @statuses.get(id) == :open_action and @is_in_doubt(id)
    (:in_doubt, :adopt_fix(id, _)) => @statuses.get(id) == :temporary_fix and @is_in_doubt(id)
    (:already_holder, :offer(role, to)) => @holders.get(role) == to
    (:already_holder, :take_over(role)) => @holders.get(role) == by
    (:in_handover, :release_role(role)) => @offers.any(other => other.role == role)
    (:in_handover, :offer(_, to)) => @is_busy(by) or @is_busy(to)
    (:in_handover, :take_over(role)) => @is_busy(by) or @is_busy(@holders[role])
    (:no_handover, :cancel(role)) => @offers.all(other => other.role != role)
    (:no_handover, :confirm(role)) => offer?.role != role
    (:no_handover, :decide(_, _)) => offer is none
    (:not_in_handover, :decide(id, _)) => @owners.get(id) != offer?.from
    (:unread, :decide(id, _)) => @unread.has((by, id))
    (:unread, :confirm(_)) => not @unread_by(by).is_empty()
    (:undecided, :confirm(_)) => offer is some(own) and not @undecided(own).is_empty()
    else => false
  }
}

// Whether a person has to hear of a change that's about to be made, wherever their console is.
pub fn Model.concerns(self, person: Name, by: Name, change: Change) -> Bool {
  if person == by or not @present.has(person) { return false }

  match change {
    :retract(_, _) => true
    :add_action(owner, _) => owner == person
    :assign(id, owner) => owner == person or @owners[id] == person
    :finish_action(id, _) | :drop_action(id, _) | :remove_fix(id, _) | :adopt_fix(id, _) =>
      @owners[id] == person
    :link(id, finding) => @owners[id] == person and @statuses[finding] is :retracted
    :reopen(id, _) => @last_owners[id] == person
    :offer(_, to) => to == person
    :take_over(role) => @holders[role] == person
    :cancel(role) =>
      @offers.any(offer => offer.role == role and (offer.from == person or offer.to == person))
    :confirm(_) => @offer_to(by) is some(offer)
      and (offer.from == person or @owned_by(offer.from).any(id => offer.choices[id] == person))
    else => false
  }
}

// Returns the items in doubt that a change that's about to be made gives to somebody.
pub fn Model.gives_in_doubt(self, by: Name, change: Change) -> List<Int> {
  given: List<Int> = match change {
    :assign(id, _) | :reopen(id, _) => [id]
    :confirm(_) => @owned_by((@offer_to(by) else panic("the model allowed it")).from)
    else => []
  }

  given.sorted().filter(id => @with_status(:retracted).any(finding => @links.has((id, finding))))
}

pub fn Model.record(edit self, by: Name, change: Change) {
  @latest += 1
  match change {
    :open(_) => {}
    :close => @is_closed = true
    :join => {
      @present.add(by)
      @ever_present.add(by)
    }
    :leave => _ = @present.swap_remove(by)
    :take_role(role) => @holders[role] = by
    :release_role(role) => _ = @holders.swap_remove(role)
    :add_finding(_) => @set_item(by, @latest, :finding, none)
    :add_action(owner, _) => @set_item(by, @latest, :open_action, owner)
    :add_fix(_) => @set_item(by, @latest, :temporary_fix, by)
    :assign(id, owner) => @set_item(by, id, @statuses[id], owner)
    :link(id, finding) => {
      @links.add((id, finding))
      @touch(by, id)
    }
    :unlink(id, finding, _) => {
      @links.swap_remove((id, finding))
      @touch(by, id)
    }
    :retract(id, _) => {
      @set_item(by, id, :retracted, none)
      for work in @work_on(id) {
        @touch(by, work)
        @unread.add((by, work))
      }
    }
    :finish_action(id, _) => @set_item(by, id, :done_action, none)
    :drop_action(id, _) => @set_item(by, id, :dropped_action, none)
    :remove_fix(id, _) => @set_item(by, id, :removed_fix, none)
    :adopt_fix(id, _) => @set_item(by, id, :adopted_fix, none)
    :reopen(id, _) => {
      owner = copy if @present.has(@last_owners[id]) { @last_owners[id] } else { by }
      @set_item(by, id, if @is_fix(id) { :temporary_fix } else { :open_action }, owner)
    }
    :offer(role, to) => @offers.push(Offer { role, from: @holders[role], to })
    :take_over(role) => @offers.push(Offer { role, from: @holders[role], to: by })
    :decide(id, owner) => for edit offer in @offers {
      if offer.to == by { offer.choices[id] = owner }
    }
    :confirm(role) => {
      done = @offer_to(by) else panic("the model allowed it")
      for id in @owned_by(done.from) { @set_item(by, id, @statuses[id], done.choices[id]) }
      @holders[role] = by
      @offers.retain(offer => offer.role != role)
    }
    :cancel(role) => @offers.retain(offer => offer.role != role)
  }
}

fn Model.set_item(edit self, by: Name, id: Int, status: Status, owner: Name?) {
  @statuses[id] = status
  if owner is some(name) { @owners[id] = name } else { _ = @owners.swap_remove(id) }
  if owner is some(name) { @last_owners[id] = name }
  @touch(by, id)
}

pub fn pick<T: Copy>(edit rng: random.Rng, choices: [T]) -> T { choices[rng.below(choices.size)] }

// A newcomer mostly gets on with their read-back, or few handovers would be finished.
pub fn random_change(edit rng: random.Rng, model: Model, by: Name) -> Change {
  live = model.owners.keys() + model.with_status(:finding)
  id = ItemId(pick(edit rng, live + [rng.below(30)]))
  (role, other) = (pick(edit rng, role_names), pick(edit rng, people))
  if model.offer_to(by) is some(offer) and rng.below(5) > 0 {
    undecided = model.owned_by(offer.from).first_where(item => not offer.choices.has(item))
    if rng.below(4) == 0 { return :confirm(offer.role) }
    return :decide(ItemId(undecided else return :confirm(offer.role)), other)
  }

  if rng.below(5) == 0 { return random_link_change(edit rng, model, id) }

  changes: List<Change> = [
    :open("again"),
    :join,
    :join,
    :leave,
    :take_role(role),
    :release_role(role),
    :add_finding("x"),
    :retract(id, "x"),
    :add_action(other, "x"),
    :add_fix("x"),
    :assign(id, other),
    :finish_action(id, none),
    :finish_action(id, "x"),
    :drop_action(id, "x"),
    :remove_fix(id, none),
    :adopt_fix(id, "x"),
    :reopen(ItemId(pick(edit rng, model.ended() + [Int(id)])), "x"),
    :offer(role, other),
    :take_over(role),
    :decide(id, other),
    :confirm(role),
    :cancel(role),
  ]
  if rng.below(100) == 0 { :close } else { pick(edit rng, changes) }
}

// These mostly name an open item and a finding, or few would be accepted. `other` may be anything.
fn random_link_change(edit rng: random.Rng, model: Model, other: ItemId) -> Change {
  item = ItemId(pick(edit rng, model.owners.keys().first_items(3) + [other]))
  finding = ItemId(pick(edit rng, model.findings() + [other]))
  linked = ItemId(pick(edit rng, model.findings_under(item) + [other]))
  if rng.below(4) == 0 { :unlink(item, linked, "x") } else { :link(item, finding) }
}
