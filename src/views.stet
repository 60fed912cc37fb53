// Puts the state into words. Lines have no marks or endings, which src/output.stet adds.
import time
import ./briefing
import ./change { Entry, EntryNumber, ItemId }
import ./incident { commander, Incident }
import ./item { Item }
import ./rejection { Rejection }
import ./state { State }
import ./words { FreeText, Name }

const max_named_items = 10  // In a retraction's entry.

// A line's words. A confirm can name every item, so a line that tells of one has it in `rest`, to
// be put into words a part at a time.
pub data Line { words: Text, rest: Confirm? = none }

// ## Incidents

pub fn summary(name: Name, incident: Incident, reader: Name) -> Text {
  facts: List<Text> = [phase(incident), "commander {incident.roles[commander]}"]
  "{name} ({(facts + reminders(incident, reader)).join(", ")}): {incident.title}"
}

pub fn has_reminders(incident: Incident, reader: Name) -> Bool {
  not reminders(incident, reader).is_empty()
}

fn reminders(incident: Incident, reader: Name) -> List<Text> {
  var found = List<Text>()
  if not incident.was_ever_on(reader) { return found }

  if incident.handovers.get(reader) is some(handover) {
    found.push("your read-back of {handover.role} is waiting")
  }

  owned = incident.items.count((_, item) => item.owner == reader)
  if owned > 0 { found.push("you own {owned.with_noun("item", "items")}") }

  doubted = incident.items.count((_, item) => incident.is_in_doubt(item) and item.owner == reader)
  if doubted > 0 { found.push("{doubted} in doubt") }

  retractions = incident.items.count((_, item) => is_unread_retraction(incident, reader, item))
  if retractions > 0 {
    found.push(retractions.with_noun("unread retraction", "unread retractions"))
  }

  found
}

fn is_unread_retraction(incident: Incident, reader: Name, item: Item) -> Bool {
  item.status is :retracted and incident.is_unread(reader, item)
}

fn phase(incident: Incident) -> Str {
  if incident.is_closed { "closed" } else { "open" }
}

// One incident, as it stood at one moment.
pub type View {
  pub readonly state: Frozen<State>,
  pub readonly name: Name,
  pub readonly incident: Frozen<Incident>,
}

pub fn View.new(take state: Frozen<State>, name: Name) -> View {
  incident = state.incident(name)
  View { state, name, incident }
}

// The status goes on to list the open items.
pub fn View.status_heading(self) -> List<Text> {
  var lines: List<Text> = [
    "{@name} ({phase(@incident)}): {@incident.title}",
    "responders: {@incident.responders.keys().sorted().join(", ")}",
  ]
  for role in @incident.roles.keys().sorted() { lines.push("role {role}: {@incident.roles[role]}") }

  for newcomer, handover in @incident.handovers {
    left = @incident.undecided(handover).size
    lines.push("handover of {handover.role}: {handover.from} to {newcomer}, {left} undecided")
  }

  lines
}

// ## Items

pub fn View.open_items(self) -> List<ItemId> { @incident.items_where(item => item.status.is_open) }

pub fn View.findings(self) -> List<ItemId> {
  @incident.items_where(item => item.status is :finding | :retracted)
}

pub fn View.unread_retractions(self, reader: Name) -> List<ItemId> {
  @incident.items_where(item => is_unread_retraction(@incident, reader, item))
}

// Returns the items that a responder has to deal with, to get past a rejection.
pub fn View.obstacles(self, responder: Name, reason: Rejection) -> List<ItemId> {
  match reason {
    :fixes_remain => @incident.items_where(item => item.status is :temporary_fix)
    :owns_items => @incident.items_where(item => item.owner == responder)
    else => []
  }
}

// An open item is shown with its owner, and any other with whoever changed it last.
pub fn View.item(self, id: ItemId) -> Text {
  item = @incident.items[id]
  if item.owner is some(owner) { return @open_item(id, "owner {owner}") }

  last = @state.entry(@name, item.changed)
  note: FreeText? = match last.change {
    :finish_action(_, optional) | :remove_fix(_, optional) => optional
    :retract(_, reason) | :drop_action(_, reason) | :adopt_fix(_, reason) => reason
    else => none
  }

  "#{id} {item.status.label}, by {last.by}{aside(note)}: {@text(id)}"
}

// Shows an open item with what would become of it if the newcomer confirmed now.
pub fn View.fate(self, newcomer: Name, id: ItemId) -> Text {
  @open_item(id, match briefing.fate(@incident, newcomer, id) else panic("the item is open") {
    :going_to(owner) => "going to {owner}"
    :staying_with(owner) => "staying with {owner}"
  })
}

// Every listing puts an open item into words here, so that none can leave out its doubt.
fn View.open_item(self, id: ItemId, ownership: Str) -> Text {
  item = @incident.items[id]
  doubt = if @incident.is_in_doubt(item) { " IN DOUBT" } else { "" }
  "#{id} {item.status.label}{doubt}, {ownership}{@describe_links(item)}: {@text(id)}"
}

fn View.describe_links(self, item: Item) -> Text {
  if item.rests_on.is_empty() { return "" }

  findings = item.rests_on.sorted().map(finding => {
    if @incident.is_retracted(finding) { "#{finding} RETRACTED" } else { "#{finding}" }
  })

  " (rests on {findings.join(", ")})"
}

fn View.text(self, id: ItemId) -> FreeText {
  match @state.entry(@name, id).change {
    :add_finding(text) | :add_action(_, text) | :add_fix(text) => text
    else => panic("an item's id is the number of the entry that recorded it")
  }
}

fn aside(note: FreeText?) -> Text {
  if note is some(text) { " ({text})" } else { "" }
}

// ## The record

pub fn View.entry(self, number: EntryNumber) -> Line { @timed_line("", number) }

// For a console that isn't on this incident.
pub fn View.entry_elsewhere(self, number: EntryNumber) -> Line { @timed_line("{@name} ", number) }

// Says who did what in an entry, without its time.
pub fn View.event(self, number: EntryNumber) -> Line {
  @state.read_entry(@name, number, entry => @sentence("#{number} {entry.by}", number, entry))
}

fn View.timed_line(self, incident: Str, number: EntryNumber) -> Line {
  @state.read_entry(@name, number, entry => {
    @sentence("{incident}#{number} {to_the_second(entry.at)} {entry.by}", number, entry)
  })
}

fn to_the_second(at: Moment) -> Text { "{time.format(at).cut('.').0}Z" }

expect to_the_second(Moment.from_ms(61_999)) == "1970-01-01T00:01:01Z"
expect to_the_second(Moment.epoch()) == "1970-01-01T00:00:00Z"

// `subject` is the start of the line, which ends with who made the change.
fn View.sentence(self, subject: Str, number: EntryNumber, entry: Entry) -> Line {
  deed: Text = match entry.change {
    :open(title) => "opened {@name} as commander: {title}"
    :close => "closed {@name}"
    :join => "joined"
    :leave => "left"
    :take_role(role) => "took role {role}"
    :release_role(role) => "released role {role}"
    :add_finding(text) => {
      // Nobody should meet a wrong finding without its warning, even in the record.
      item = @incident.items[number]
      if item.status is :retracted {
        "recorded a finding (RETRACTED in #{item.changed}): {text}"
      } else {
        "recorded a finding: {text}"
      }
    }
    :retract(id, reason) =>
      "RETRACTED finding #{id}{aside(reason)}{describe_doubted(entry.doubted)}: {@text(id)}"
    :add_action(owner, text) => "recorded an action for {owner}: {text}"
    :add_fix(text) => "recorded a temporary fix: {text}"
    :assign(id, owner) => "assigned {given(entry, id)} to {owner}: {@text(id)}"
    :link(id, finding) => {
      // A retracted finding never changes again, so this reads the same after a later retraction.
      was_retracted = @incident.is_retracted(finding) and @incident.items[finding].changed < number
      kind = if was_retracted { "RETRACTED finding" } else { "finding" }
      "linked #{id} to {kind} #{finding}: {@text(id)}"
    }
    :unlink(id, finding, reason) =>
      "unlinked #{id} from finding #{finding}{aside(reason)}: {@text(id)}"
    :finish_action(id, note) => "finished action #{id}{aside(note)}: {@text(id)}"
    :drop_action(id, reason) => "dropped action #{id}{aside(reason)}: {@text(id)}"
    :remove_fix(id, note) => "removed fix #{id}{aside(note)}: {@text(id)}"
    :adopt_fix(id, note) => "adopted fix #{id}{aside(note)}: {@text(id)}"
    :reopen(id, reason) => {
      kind = if @state.entry(@name, id).change is :add_fix(_) { "fix" } else { "action" }
      owner = entry.reopened_for else panic("a reopen records its owner")
      "reopened {kind} {given(entry, id)} for {owner}{aside(reason)}: {@text(id)}"
    }
    :offer(role, newcomer) => "began to hand over {role} to {newcomer}"
    :take_over(role) => "began to take over {role}, without an offer"
    :decide(id, owner) if owner == entry.by => "will accept #{id}: {@text(id)}"
    :decide(id, owner) => "will reassign #{id} to {owner}: {@text(id)}"
    :confirm(_) => return Line { words: "{subject} ", rest: Confirm(self, number, entry) }
    :cancel(role) => "canceled the handover of {role}, and nothing changed hands"
  }

  Line { words: "{subject} {deed}" }
}

fn describe_doubted(ids: [ItemId]) -> Text {
  if ids.is_empty() { return "" }

  named = ids.first_items(max_named_items).map(id => "#{id}")
  rest: Text = if ids.size > named.size { " and {ids.size - named.size} more" } else { "" }
  ", putting {named.join(", ")}{rest} in doubt"
}

expect describe_doubted([1, 2, 3, 4, 5, 6, 7, 8, 9, 10]).ends_with(" #9, #10 in doubt")

// Names an item that this entry gave to somebody.
fn given(entry: Entry, id: ItemId) -> Text {
  at = entry.given_in_doubt.partition_point(other => other < id)
  if entry.given_in_doubt.get(at) == id { "#{id} (IN DOUBT)" } else { "#{id}" }
}

// What a confirm did, as in "took over ops from ann: #4 to bob, #5 to cy".
pub type Confirm { view: View, number: EntryNumber, moved: List<ItemId> }

fn Confirm.new(view: View, number: EntryNumber, entry: Entry) -> Confirm {
  handover = entry.completed else panic("a confirm records its handover")
  Confirm { view, number, moved: handover.owners.keys().sorted() }
}

// Part 0 says what was taken over, and each later one names an item. Returns none after the last.
pub fn Confirm.part(self, at: Size) -> Text? {
  if at > @moved.size { return none }

  @view.state.read_entry(@view.name, @number, entry => {
    handover = entry.completed else panic("a confirm records its handover")
    if at == 0 {
      outcome = if @moved.is_empty() { "no open items" } else { "" }
      return "took over {handover.role} from {handover.from}: {outcome}"
    }

    id = @moved[at - 1]
    "{if at == 1 { "" } else { ", " }}{given(entry, id)} to {handover.owners[id]}"
  })
}
