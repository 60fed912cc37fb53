// Runs random commands against a plain model.
import random
import ./briefing
import ./model { Model, people, pick, random_change }

fn Model.expect_same(self, incident: Incident) {
  expect incident.roles == @holders and incident.responders == @present
  expect incident.is_closed == @is_closed and incident.latest == @latest
  expect incident.items.count((_, item) => item.status.is_open) == @owners.size
  expect incident.handovers.size == @offers.size
  for offer in @offers {
    handover = incident.handovers[offer.to]
    expect (handover.role, handover.from) == (offer.role, offer.from)
    expect handover.owners.size == offer.choices.size
    for id, owner in handover.owners { expect offer.choices.get(id) == owner }
  }

  expect incident.items.size == @statuses.size
  for id, item in incident.items {
    expect (item.status, item.owner) == (@statuses[id], @owners.get(id))
    expect item.rests_on.sorted().map(finding => Int(finding)) == @findings_under(id)
    expect incident.is_in_doubt(item) == @is_in_doubt(id)
    for person in people {
      expect incident.is_unread(person, item) == @unread.has((person, id))
    }
  }
}

// Returns how many items changed hands in handovers.
fn run_against_model(seed: u64) -> Int {
  var rng = random.new(seed), incident = Incident("Down", "ann"), model = Model {}
  var briefed = Map<Name, EntryNumber>(), handed_over = 0
  for _ in 0..1_000 {
    by = pick(edit rng, people)
    match rng.below(4) {
      0 => {
        page = briefing.next_page(incident, by)
        briefed[by] = page.through
        for id in page.items { model.on_screen.add((by, id)) }
      }
      1 => {
        through = briefed.get(by) else continue
        incident.acknowledge(by, through)
        model.acknowledge(by, by, through)
      }
      else => {
        change = random_change(edit rng, model, by)
        effects = incident.apply(by, change) catch reason {
          expect not model.allows(by, change)
          expect model.is_obstacle(by, change, reason)
          continue
        }

        expect model.allows(by, change)
        expect effects.given_in_doubt.map(id => Int(id)) == model.gives_in_doubt(by, change)
        model.record(by, change)
        if change is :retract(id, _) {
          expect effects.doubted.map(work => Int(work)) == model.work_on(id)
        }

        handed_over += effects.completed?.owners.size else 0
      }
    }

    model.expect_same(incident)
  }

  handed_over
}

test "an incident agrees with a plain model" {
  var handed_over = 0
  for seed in 0..100 { handed_over += run_against_model(u64(seed)) }

  expect handed_over > 100  // Or else the runs are too timid to show much.
}

test "an incident has room for 5,000 items, and can still be closed when it's full" {
  var incident = Incident("Down", "ann")
  for _ in 0..4_999 { _ = incident.apply("ann", :add_finding("x")) }
  _ = incident.apply("ann", :add_fix("x"))
  expect incident.apply("ann", :add_finding("x")) fails :too_many_items

  _ = incident.apply("ann", :remove_fix(incident.latest, none))
  _ = incident.apply("ann", :close)
}
