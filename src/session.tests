// Runs the real server with five consoles and two incidents, on drawn steps. The model counts an
// item as read only if the console that acknowledged it had shown it, so if the server ever counts
// more, its next page or count is wrong.
import random
import server/scenarios
import ./change { ItemId }
import ./console { login, lose_power, receive, send, with_server }
import ./desk { Desk, unread_retractions }
import ./model { Model, pick, random_change }

with scenarios

const incidents: List<Name> = ["db", "dns"]

const seats: List<(Name, Name)> = [
  ("ann", "ann"),
  ("bob-desk", "bob"),
  ("bob-phone", "bob"),
  ("cy-desk", "cy"),
  ("cy-phone", "cy"),
]

// What a run has to reach now and then, to show much.
type Sight =
  | later_page
  | refused_ack
  | retraction_of_read
  | confirm
  | resumed_read_back
  | notice
  | notice_before_joining
  | notice_of_link
  | notice_of_reopen
  | notice_of_ending
  | doubt_at_sign_in

type Room {
  rng: random.Rng,
  models: Map<Name, Model> = Map.of(incidents, name => (name, Model {})),
  desks: List<Desk> = seats.map(seat => Desk { connection: seat.0, person: seat.1 }),
  sights: List<Sight> = [],
}

// Types a line, checks what's printed, and returns whether the line was accepted.
fn Room.type_line(edit self, at: Int, line: Str) -> Bool {
  output = send(@desks[at].connection, line)
  @desks[at].read_notices(output)
  if copy @desks[at].incident is some(incident) {
    @desks[at].read(edit @models[incident], output)
    @expect_up_to_date(at, incident)
  }

  expect output.lines().count(each => each.starts_with("ok ") or each.starts_with("error ")) == 1
  output.lines().any(each => each.starts_with("ok "))
}

fn Room.expect_up_to_date(self, at: Int, incident: Name) {
  (desk, model) = (@desks[at], @models[incident])
  expect desk.heard == model.latest
  desk.expect_true_prompt(model)
}

fn Room.listen(edit self, at: Int) {
  output = receive(@desks[at].connection)
  @desks[at].read_notices(output)
  incident = copy @desks[at].incident else {
    expect output.lines().all(line => line.starts_with("* ") and not line.starts_with("* #"))
    return
  }

  @desks[at].read(edit @models[incident], output)
  @expect_up_to_date(at, incident)
}

// A prompt has to be read before the next change. News can wait.
fn Room.listen_to_newcomers(edit self) {
  for at in 0..@desks.size {
    incident = copy @desks[at].incident else continue
    if @models[incident].offer_to(@desks[at].person) is not none { @listen(at) }
  }
}

fn Room.change(edit self, at: Int, change: Change) {
  (person, incident) = (copy @desks[at].person, copy @desks[at].incident else return)
  is_allowed = @models[incident].allows(person, change)
  if is_allowed {
    if change is :confirm(_) { @sights.push(:confirm) }
    if change is :retract(id, _) and not @models[incident].unread.has(("bob", id)) {
      @sights.push(:retraction_of_read)
    }

    @owe_notices(incident, person, change)
    @models[incident].record(person, change)
  }

  line = command(change, person, incident)
  expect (line, @type_line(at, line)) == (line, is_allowed)
  if is_allowed and change is :leave { @look_away(at) }
  @listen_to_newcomers()
}

fn Room.owe_notices(edit self, incident: Name, by: Name, change: Change) {
  model = @models[incident]
  for edit desk in @desks {
    if desk.incident != incident and model.concerns(desk.person, by, change) {
      desk.owed.push((incident, model.latest + 1))
      @sights.push(if desk.incident is none { :notice_before_joining } else { :notice })
      if change is :link(_, _) { @sights.push(:notice_of_link) }
      if change is :reopen(_, _) { @sights.push(:notice_of_reopen) }
      if change is :drop_action(_, _) | :remove_fix(_, _) { @sights.push(:notice_of_ending) }
    }
  }
}

fn Room.acknowledge(edit self, at: Int, through: Int) {
  desk = copy @desks[at]
  is_shown = desk.incident is not none and through <= desk.briefed
  if is_shown and desk.incident is some(incident) {
    if @models[incident].unread_by(desk.person).size > 25 { @sights.push(:later_page) }
    @models[incident].acknowledge(desk.person, desk.connection, through)
  } else {
    @sights.push(:refused_ack)
  }

  expect (through, @type_line(at, "ack {through}")) == (through, is_shown)
  if is_shown { @listen_to_newcomers() }
}

// What a console has shown no longer counts once it leaves, moves or is cut off.
fn Room.look_away(edit self, at: Int) {
  Desk { connection, person, offered, .. } = copy @desks[at]
  for _, edit model in @models { model.on_screen.retain(pair => pair.0 != connection) }
  @desks[at] = Desk { connection, person, offered }
}

fn Room.join(edit self, at: Int, incident: Name) {
  @listen(at)
  @look_away(at)
  person = copy @desks[at].person
  if @models[incident].allows(person, :join) { @models[incident].record(person, :join) }
  if @models[incident].offer_to(person) is not none { @sights.push(:resumed_read_back) }
  @desks[at].incident = incident
  @desks[at].heard = @models[incident].latest
  expect @type_line(at, "join {incident}")
  @listen_to_newcomers()
}

// Signing in counts the unread retractions in each incident that the person was ever on, and their
// items that are in doubt.
fn Room.sign_in(edit self, at: Int) {
  @look_away(at)
  desk = @desks[at]
  lines = send(desk.connection, login(desk.connection)).lines().map(line => "{line}")
  for incident, model in @models {
    summary = lines.first_where(line => line.starts_with("  {incident} (")) else ""
    count = unread_retractions(model, desk.person).size
    if count > 0 and model.ever_present.has(desk.person) {
      expect summary.contains(", {count} unread retraction")
    } else {
      expect not summary.contains("retraction")
    }

    doubted = model.owned_by(desk.person).count(id => model.is_in_doubt(id))
    if doubted > 0 {
      owned = model.owned_by(desk.person).size.with_noun("item", "items")
      expect summary.contains(", you own {owned}, {doubted} in doubt")
      @sights.push(:doubt_at_sign_in)
    } else {
      expect not summary.contains("doubt")
    }
  }
}

// The last thing that it sends is a `brief` whose page is never read, or half of an `ack`.
fn Room.cut_off(edit self, at: Int) {
  desk = @desks[at]
  last_words: List<Text> = ["", "brief\n", "ack {desk.offered}"]
  _ = scenarios.write_bytes(desk.connection, pick(edit @rng, last_words), 10ms)
  scenarios.close(desk.connection)
  @sign_in(at)
}

fn Room.lose_power(edit self) {
  lose_power()
  for at in 0..@desks.size {
    scenarios.close(@desks[at].connection)
    @sign_in(at)
  }
}

fn Room.follow_prompt(edit self, at: Int, role: Name) {
  match @desks[at].asked else return {
    :acknowledge => @acknowledge(at, @desks[at].offered)
    :decide(id) => @change(at, :decide(ItemId(id), pick(edit @rng, seats).1))
    :confirm => @change(at, :confirm(role))
  }
}

fn Room.step(edit self) {
  at = @rng.below(@desks.size)
  desk = copy @desks[at]
  incident = desk.incident else {
    if @rng.below(4) == 0 { @acknowledge(at, desk.offered) }
    return @join(at, if @rng.below(4) == 0 { "dns" } else { "db" })
  }

  // The first entry that it hasn't been briefed on is always out of reach.
  if @rng.below(2) == 0 { @acknowledge(at, desk.briefed + 1) }

  model = copy @models[incident]
  if model.offer_to(desk.person) is some(offer) and @rng.below(3) > 0 {
    return @follow_prompt(at, offer.role)
  }

  match @rng.below(100) {
    0 => @lose_power()
    1..=2 => for _ in 0..30 { @change(at, :add_finding("x")) }
    3..=6 => @cut_off(at)
    7..=12 => @join(at, pick(edit @rng, incidents))
    13..=24 => expect @type_line(at, "brief")
    25..=34 => @acknowledge(at, desk.offered)
    35..=44 => {
      // Some of these come from another console, or another incident.
      others = @desks.map(other => other.offered)
      guesses = others + [model.latest, @rng.below(model.latest)]
      @acknowledge(at, pick(edit @rng, guesses))
    }
    45..=52 =>
      @change(at, :retract(ItemId(pick(edit @rng, model.with_status(:finding) + [1])), "x"))
    53..=58 => @cast_doubt(at, model)
    59..=62 => @end_and_reopen(at, model)
    else => match random_change(edit @rng, model, desk.person) {
      :join => @join(at, incident)
      change => @change(at, change)
    }
  }
}

// Links some open work to a finding before it's retracted, and some afterward.
fn Room.cast_doubt(edit self, at: Int, model: Model) {
  finding = ItemId(pick(edit @rng, model.findings() + [1]))
  for id in model.owners.keys().last_items(1) { @change(at, :link(ItemId(id), finding)) }
  @change(at, :retract(finding, "x"))
  for id in model.owners.keys().first_items(2) { @change(at, :link(ItemId(id), finding)) }
}

// Ends some open work, and reopens that or something that ended earlier.
fn Room.end_and_reopen(edit self, at: Int, model: Model) {
  id = ItemId(pick(edit @rng, model.owners.keys() + [1]))
  is_fix = model.statuses.get(id) == :temporary_fix
  @change(at, if is_fix { :remove_fix(id, none) } else { :drop_action(id, "x") })
  @change(at, :reopen(ItemId(pick(edit @rng, model.ended() + [Int(id)])), "x"))
}

fn command(change: Change, by: Name, incident: Name) -> Text {
  match change {
    :open(title) => "open {incident} {title}"
    :close => "close"
    :join => "join {incident}"
    :leave => "leave"
    :take_role(role) => "take {role}"
    :release_role(role) => "release {role}"
    :add_finding(_) => "finding {incident}"
    :retract(id, reason) => "retract {id} {reason}"
    :add_action(owner, _) => "action {owner} {incident}"
    :add_fix(_) => "fix {incident}"
    :assign(id, owner) => "assign {id} {owner}"
    :link(id, finding) => "link {id} {finding}"
    :unlink(id, finding, reason) => "unlink {id} {finding} {reason}"
    :finish_action(id, note) => "done {id} {note else ""}"
    :drop_action(id, reason) => "drop {id} {reason}"
    :remove_fix(id, _) => "remove {id}"
    :adopt_fix(id, note) => "adopt {id} {note}"
    :reopen(id, reason) => "reopen {id} {reason}"
    :offer(role, newcomer) => "handover {role} {newcomer}"
    :take_over(role) => "takeover {role}"
    :decide(id, owner) => if owner == by { "accept {id}" } else { "reassign {id} {owner}" }
    :confirm(role) => "confirm {role}"
    :cancel(role) => "cancel {role}"
  }
}

// Everybody has signed in, and ann has opened both incidents.
fn Room.new(seed: u64) -> Room {
  var room = Room { rng: random.new(seed) }
  for at in 0..seats.size { room.sign_in(at) }
  for incident in incidents {
    room.look_away(0)
    room.desks[0].incident = incident
    expect room.type_line(0, "open {incident} Down")
  }

  room
}

fn run_consoles(seed: u64, steps: Int) -> List<Sight> {
  var sights = List<Sight>()
  with_server(() => {
    var room = Room(seed)
    for _ in 0..steps { room.step() }

    // Whatever wasn't shown and acknowledged is still there to be read.
    for at in 0..seats.size {
      for incident in incidents {
        room.join(at, incident)
        expect room.type_line(at, "brief")
      }
    }

    sights = room.sights
  })

  sights
}

test "consoles acknowledge only what they've shown, through pages, prompts, moves and cuts" {
  set_time_limit(120s)
  var sights = List<Sight>()
  for seed in 0..14 { sights += run_consoles(u64(seed), 300) }

  // Or else the runs are too timid to show much.
  for sight in Sight.all {
    expect (sight, min(sights.count(seen => seen == sight), 10)) == (sight, 10)
  }
}

// `stet test --for` tries new seeds here.
test "consoles agree with the plain model from any seed" (seed: u64) {
  set_time_limit(120s)
  _ = run_consoles(seed, 100)
}

// Drawn steps seldom hand over this much.
test "a page that runs long is shown whole" {
  with_server(() => {
    var room = Room(0)
    (ann, bob) = (0, 1)
    for at in [ann, bob] { room.join(at, "db") }
    for _ in 0..30 { room.change(ann, :add_action("ann", "x")) }
    room.change(ann, :offer("commander", "bob"))
    for _ in 0..2 { room.follow_prompt(bob, "commander") }
    for id in 3..33 { room.change(bob, :decide(id, "bob")) }
    room.follow_prompt(bob, "commander")

    expect room.type_line(ann, "brief")
    expect room.models["db"].on_screen.count(pair => pair.0 == "ann") == 30
  })
}
