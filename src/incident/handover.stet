// Handing over a role. The newcomer's decisions are saved one by one, but nothing changes hands
// until they confirm, and then it all does in one change. So a handover can be cut off at any
// point.
part of incident

// Returns who would get this item. A decision doesn't count while the person that it names has
// left.
pub fn Incident.decision(self, handover: Handover, id: ItemId) -> Name? {
  owner = try handover.owners.get(id)
  if @responders.has(owner) { owner } else { none }
}

// This is worked out afresh each time, so it takes in whatever has happened since the offer.
pub fn Incident.undecided(self, handover: Handover) -> List<ItemId> {
  @items.filter_map((id, item) => {
    if item.owner == handover.from and @decision(handover, id) is none { id } else { none }
  })
}

fn Incident.is_in_handover(self, name: Name) -> Bool {
  @handovers.any((newcomer, handover) => newcomer == name or handover.from == name)
}

fn Incident.offer(edit self, by: Name, role: Name, newcomer: Name) {
  if @roles.get(role) != by { fail Rejection.not_holder }
  @check_responder(newcomer)
  @begin_handover(role, newcomer)
}

fn Incident.begin_handover(edit self, role: Name, newcomer: Name) {
  proved require @responders.has(newcomer)
  claim if fails { identical(self, old self) }
  claim if succeeds {
    identical(self, Incident { ..old self, latest: old @latest + 1, handovers: @handovers })
  }

  claim every other: Name {
    other == newcomer or identical(@handovers.get(other), (old @handovers).get(other))
  }

  claim if succeeds {
    not (old @handovers).has(newcomer)
      and @handovers.get(newcomer) is some(handover)
      and handover.role == role
      and handover.owners.is_empty()
  }

  from = copy @roles.get(role) else fail Rejection.role_vacant
  if newcomer == from { fail Rejection.already_holder }

  // Two handovers at once could each promise the same item to a different person.
  if @is_in_handover(from) or @is_in_handover(newcomer) { fail Rejection.in_handover }
  _ = @next_entry()
  @handovers[newcomer] = Handover { role, from }
}

fn Incident.decide(edit self, by: Name, id: ItemId, owner: Name) {
  from = @handovers.get(by)?.from else fail Rejection.no_handover
  item = @items.get(id) else fail Rejection.not_in_handover
  if item.owner != from { fail Rejection.not_in_handover }
  if @is_unread(by, item) { fail Rejection.unread }
  @check_responder(owner)
  _ = @next_entry()
  @handovers[by].owners[id] = owner
}

// Returns what changed hands.
fn Incident.confirm(edit self, by: Name, role: Name) -> Handover {
  proved require @responders.has(by)
  claim succeeds == (old self).is_ready(by, role)
  claim if fails { identical(self, old self) }
  claim if succeeds { is_handed_over(old self, self, by, role, result) }

  handover = @handovers.get(by) else fail Rejection.no_handover
  if handover.role != role { fail Rejection.no_handover }
  if @items.any((_, item) => @is_unread(by, item)) { fail Rejection.unread }
  if not @undecided(handover).is_empty() { fail Rejection.undecided }

  // An item may have been finished or assigned since it was decided, and then it stays as it is.
  var completed = copy handover
  completed.owners.retain((id, _) => @items.get(id)?.owner == handover.from)

  changed = @next_entry()
  for id, edit item in @items {
    if completed.owners.get(id) is some(owner) {
      item = Item { ..item, owner, changed, changed_by: by }
    }
  }

  @roles[role] = by
  @handovers.swap_remove(by)
  completed
}

fn Incident.moved_in_doubt(self, completed: Handover) -> List<ItemId> {
  claim every id: ItemId {
    result.has(id)
      == (completed.owners.has(id) and @items.get(id) is some(item) and @is_in_doubt(item))
  }

  @those_in_doubt(completed.owners.keys().sorted())
}

// Any responder may cancel, since both of the people in a handover may have gone.
fn Incident.cancel(edit self, role: Name) {
  if not @is_being_handed_over(role) { fail Rejection.no_handover }
  _ = @next_entry()
  @handovers.retain((_, handover) => handover.role != role)
}

fn Incident.is_being_handed_over(self, role: Name) -> Bool {
  @handovers.any((_, handover) => handover.role == role)
}

// ## Terms for the claims

// The newcomer has read everything, and has named a responder for each of the holder's open items.
pub spec fn Incident.is_ready(self, newcomer: Name, role: Name) -> Bool {
  @responders.has(newcomer)
    and @handovers.get(newcomer) is some(handover)
    and handover.role == role
    and every id, item in @items {
      not @is_unread(newcomer, item)
        and if item.owner == handover.from { @is_decided(handover, id) }
    }
}

pub spec fn Incident.is_decided(self, handover: Handover, id: ItemId) -> Bool {
  handover.owners.get(id) is some(owner) and @responders.has(owner)
}

// The newcomer has the role, each of the holder's open items has gone where the newcomer said, and
// anyone else's is left alone. `completed` says just that.
spec fn is_handed_over(
  before: Incident,
  after: Incident,
  newcomer: Name,
  role: Name,
  completed: Handover,
) -> Bool {
  after.roles.get(role) == newcomer
    and before.handovers.get(newcomer) is some(handover)
    and completed.role == role
    and before.roles.get(role) == completed.from
    and every id, was in before.items {
      after.items.get(id) is some(now)
        and if was.owner == completed.from {
          now.status == was.status
            and now.rests_on == was.rests_on
            and now.owner == handover.owners.get(id)
            and now.owner == completed.owners.get(id)
        } else {
          now == was and not completed.owners.has(id)
        }
    }
}

// Each decision in a handover is its newcomer's own.
spec fn has_only_own_decisions(
  before: Incident,
  after: Incident,
  by: Name,
  change: Change,
) -> Bool {
  every newcomer, handover in after.handovers {
    every id, owner in handover.owners {
      (by == newcomer and change == :decide(id, owner))
        or (before.handovers.get(newcomer) is some(earlier)
          and earlier.role == handover.role
          and earlier.owners.get(id) == owner)
    }
  }
}

// Whatever anybody does, a handover and its decisions last until that role is confirmed or
// canceled.
spec fn keeps_handovers(before: Incident, after: Incident, by: Name, change: Change) -> Bool {
  every newcomer, was in before.handovers {
    if change == :cancel(was.role) or change == :confirm(was.role) {
      not after.handovers.has(newcomer)
    } else {
      after.handovers.get(newcomer) is some(now)
        and now.role == was.role
        and now.from == was.from
        and every id: ItemId {
          if by == newcomer and change is :decide(decided, owner) and decided == id {
            now.owners.get(id) == owner
          } else {
            now.owners.get(id) == was.owners.get(id)
          }
        }
    }
  }
}

// One begins only when its holder offers it or its newcomer asks for it.
spec fn begins_only_asked_handovers(
  before: Incident,
  after: Incident,
  by: Name,
  change: Change,
) -> Bool {
  every newcomer, handover in after.handovers {
    before.handovers.has(newcomer)
      or (by == handover.from and change == :offer(handover.role, newcomer))
      or (by == newcomer and change == :take_over(handover.role))
  }
}

// The newcomer can give any of the holder's items that they've read to any responder.
pub spec fn Incident.can_decide(self, newcomer: Name, id: ItemId, owner: Name) -> Bool {
  @handovers.get(newcomer) is some(handover)
    and @items.get(id) is some(item)
    and item.owner == handover.from
    and not @is_unread(newcomer, item)
    and @responders.has(owner)
}

spec fn changes_only_handovers(before: Incident, after: Incident) -> Bool {
  identical(after, Incident { ..before, latest: after.latest, handovers: after.handovers })
}
