// Puts the state into words. Lines have no marks or endings.
import time
import ./briefing { Briefing }
import ./change { Entry, EntryNumber, ItemId }
import ./incident { commander, Incident }
import ./item { Item }
import ./rejection { Rejection }
import ./state { State }
import ./words { Name, Note }

const max_named_items = 10  // In a retraction's entry.

// With `live`, a closed incident is left out unless it still needs the reader.
pub type Scope = all | live

// The incidents as they stood at one moment, to be put into words one at a time.
pub type IncidentList {
  state: Frozen<State>,
  reader: Name,
  scope: Scope,
  last_listed: Name? = none,
}

pub fn IncidentList.new(take state: Frozen<State>, reader: Name, scope: Scope) -> IncidentList {
  IncidentList { state, reader, scope }
}

pub fn IncidentList.next_line(edit self) -> Text? {
  for row in @state.incidents.all().after(@last_listed) {
    incident = row.value()
    if @scope is :all or not incident.is_closed or not reminders(incident, @reader).is_empty() {
      @last_listed = row.key()
      return summary(row.key(), incident, @reader)
    }
  }

  none
}

fn summary(name: Name, incident: Incident, reader: Name) -> Text {
  facts: List<Text> = [phase(incident), "commander {incident.roles[commander]}"]
  "{name} ({(facts + reminders(incident, reader)).join(", ")}): {incident.title}"
}

fn reminders(incident: Incident, reader: Name) -> List<Text> {
  var found = List<Text>()
  if not incident.was_ever_on(reader) { return found }

  if incident.handovers.get(reader) is some(handover) {
    found.push("your read-back of {handover.role} is waiting")
  }

  owned = incident.items.count((_, item) => item.owner == reader)
  if owned > 0 { found.push("you own {owned.with_noun("item", "items")}") }

  doubted = incident.items.count((_, item) => incident.is_in_doubt(item) and item.owner == reader)
  if doubted > 0 { found.push("{doubted} in doubt") }

  retractions = incident.items.count((_, item) => is_unread_retraction(incident, reader, item))
  if retractions > 0 {
    found.push(retractions.with_noun("unread retraction", "unread retractions"))
  }

  found
}

fn is_unread_retraction(incident: Incident, reader: Name, item: Item) -> Bool {
  item.status is :retracted and incident.is_unread(reader, item)
}

fn phase(incident: Incident) -> Str {
  if incident.is_closed { "closed" } else { "open" }
}

// A reader's alerts as they stood at one moment, to be put into words one at a time.
pub data AlertList {
  state: Frozen<State>,
  reader: Name,
  next: Int,
  own: Name?,              // The console's own incident.
  announced: EntryNumber,  // That one needs no alerts up to this entry.
}

pub fn AlertList.next_line(edit self) -> EntryLine? {
  while @state.alert(@reader, @next) is some(alert) {
    @next += 1
    if alert.incident != @own or alert.number > @announced {
      view = View(@state, alert.incident) catch _ { panic("an incident is never removed") }
      return view.entry("* {alert.incident} ", alert.number)
    }
  }

  none
}

// One incident, as it stood at one moment.
pub type View {
  pub readonly state: Frozen<State>,
  pub readonly name: Name,
  pub readonly incident: Frozen<Incident>,
}

pub fn View.new(take state: Frozen<State>, name: Name) -> View {
  incident = state.incident(name)
  View { state, name, incident }
}

// A line of a listing, which is small until it's put into words.
pub type Line = text(Text) | item(ItemId)

pub fn View.words_for(self, line: Line) -> Text {
  match line {
    :text(text) => text
    :item(id) => @item(id)
  }
}

pub fn View.status(self) -> List<Line> {
  var lines: List<Text> = [
    "{@name} ({phase(@incident)}): {@incident.title}",
    "responders: {@incident.responders.keys().sorted().join(", ")}",
  ]
  for role in @incident.roles.keys().sorted() { lines.push("role {role}: {@incident.roles[role]}") }

  for newcomer, handover in @incident.handovers {
    left = @incident.undecided(handover).size
    lines.push("handover of {handover.role}: {handover.from} to {newcomer}, {left} undecided")
  }

  lines.map(line => Line.text(line)) + @open_items()
}

// ## Items

pub fn View.open_items(self) -> List<Line> { @items_where(item => item.status.is_open) }

pub fn View.findings(self) -> List<Line> {
  @items_where(item => item.status is :finding | :retracted)
}

pub fn View.unread_retractions(self, reader: Name) -> List<Line> {
  @items_where(item => is_unread_retraction(@incident, reader, item))
}

pub fn briefing_lines(page: Briefing) -> List<Line> { page.items.map(id => Line.item(id)) }

// Returns the items that a responder has to deal with, to get past a rejection.
pub fn View.obstacles(self, responder: Name, reason: Rejection) -> List<Line> {
  match reason {
    :fixes_remain => @items_where(item => item.status is :temporary_fix)
    :owns_items => @items_where(item => item.owner == responder)
    else => []
  }
}

fn View.items_where(self, is_wanted: fn(Item) -> Bool) -> List<Line> {
  @incident.items_where(is_wanted).map(id => Line.item(id))
}

// An open item is shown with its owner, and any other with whoever changed it last.
fn View.item(self, id: ItemId) -> Text {
  item = @incident.items[id]
  if item.owner is some(owner) { return @open_item(id, "owner {owner}") }

  last = @state.entry(@name, item.changed)
  note: Note? = match last.change {
    :finish_action(_, optional) | :remove_fix(_, optional) => optional
    :retract(_, reason) | :drop_action(_, reason) | :adopt_fix(_, reason) => reason
    else => none
  }

  "#{id} {item.status.label}, by {last.by}{aside(note)}: {@text(id)}"
}

// Every listing puts an open item into words here, so that none can leave out its doubt.
fn View.open_item(self, id: ItemId, ownership: Str) -> Text {
  item = @incident.items[id]
  doubt = if @incident.is_in_doubt(item) { " IN DOUBT" } else { "" }
  "#{id} {item.status.label}{doubt}, {ownership}{@describe_links(item)}: {@text(id)}"
}

fn View.describe_links(self, item: Item) -> Text {
  if item.rests_on.is_empty() { return "" }

  findings = item.rests_on.sorted().map(finding => {
    if @incident.is_retracted(finding) { "#{finding} RETRACTED" } else { "#{finding}" }
  })

  " (rests on {findings.join(", ")})"
}

fn View.text(self, id: ItemId) -> Note {
  match @state.entry(@name, id).change {
    :add_finding(text) | :add_action(_, text) | :add_fix(text) => text
    else => panic("an item's id is the number of the entry that recorded it")
  }
}

fn aside(note: Note?) -> Text {
  if note is some(text) { " ({text})" } else { "" }
}

// ## Read-backs

pub fn ask_to_decide(id: ItemId, left: Size) -> List<Line> {
  count = left.with_noun("item", "items")
  [:item(id), :text("{count} left to decide: accept {id}, or reassign {id} OWNER")]
}

// What a confirm would do with each open item, to be put into words one item at a time.
pub data OutlookList { view: View, newcomer: Name, next: Size = 0 }

pub fn OutlookList.next_line(edit self) -> Text? {
  while @next < @view.incident.items.size {
    id = @view.incident.items.key_at(@next)
    @next += 1
    return @view.open_item(id, match briefing.fate(@view.incident, @newcomer, id) else continue {
      :going_to(owner) => "going to {owner}"
      :staying_with(owner) => "staying with {owner}"
    })
  }

  none
}

// ## The record

// An entry's line, to be put into words a piece at a time, since a confirm can name every item.
pub type EntryLine {
  view: View,
  number: EntryNumber,
  start: Text?,
  moved: List<ItemId>,
  next: Size = 0,
}

pub fn EntryLine.next_words(edit self) -> Text? {
  if @start.take() is some(start) { return start }

  id = try @moved.get(@next)
  separator = if @next == 0 { "" } else { ", " }
  @next += 1
  @view.state.read_entry(@view.name, @number, entry => "{separator}{describe_move(entry, id)}")
}

pub fn View.entry(self, mark: Str, number: EntryNumber) -> EntryLine {
  at = @state.read_entry(@name, number, entry => entry.at)
  @event_line("{mark}#{number} {to_the_second(at)} ", number)
}

fn to_the_second(at: Moment) -> Text { "{time.format(at).cut('.').0}Z" }

expect to_the_second(Moment.from_ms(61_999)) == "1970-01-01T00:01:01Z"
expect to_the_second(Moment.epoch()) == "1970-01-01T00:00:00Z"

// Says who did what in an entry, without its time.
pub fn View.event(self, mark: Str, number: EntryNumber) -> EntryLine {
  @event_line("{mark}#{number} ", number)
}

fn View.event_line(self, prefix: Str, number: EntryNumber) -> EntryLine {
  @state.read_entry(@name, number, entry => EntryLine {
    view: self,
    number,
    start: "{prefix}{entry.by} {@deed(number, entry)}",
    moved: if entry.completed is some(handover) { handover.owners.keys().sorted() } else { [] },
  })
}

// This stops short of the items that a confirm moved.
fn View.deed(self, number: EntryNumber, entry: Entry) -> Text {
  match entry.change {
    :open(title) => "opened {@name} as commander: {title}"
    :close => "closed {@name}"
    :join => "joined"
    :leave => "left"
    :take_role(role) => "took role {role}"
    :release_role(role) => "released role {role}"
    :add_finding(text) => {
      // Nobody should meet a wrong finding without its warning, even in the record.
      item = @incident.items[number]
      if item.status is :retracted {
        "recorded a finding (RETRACTED in #{item.changed}): {text}"
      } else {
        "recorded a finding: {text}"
      }
    }
    :retract(id, reason) =>
      "RETRACTED finding #{id}{aside(reason)}{describe_doubted(entry.doubted)}: {@text(id)}"
    :add_action(owner, text) => "recorded an action for {owner}: {text}"
    :add_fix(text) => "recorded a temporary fix: {text}"
    :assign(id, owner) => "assigned {given(entry, id)} to {owner}: {@text(id)}"
    :link(id, finding) => {
      // A retracted finding never changes again, so this reads the same after a later retraction.
      was_retracted = @incident.is_retracted(finding) and @incident.items[finding].changed < number
      kind = if was_retracted { "RETRACTED finding" } else { "finding" }
      "linked #{id} to {kind} #{finding}: {@text(id)}"
    }
    :unlink(id, finding, reason) =>
      "unlinked #{id} from finding #{finding}{aside(reason)}: {@text(id)}"
    :finish_action(id, note) => "finished action #{id}{aside(note)}: {@text(id)}"
    :drop_action(id, reason) => "dropped action #{id}{aside(reason)}: {@text(id)}"
    :remove_fix(id, note) => "removed fix #{id}{aside(note)}: {@text(id)}"
    :adopt_fix(id, note) => "adopted fix #{id}{aside(note)}: {@text(id)}"
    :reopen(id, reason) => {
      kind = if @state.entry(@name, id).change is :add_fix(_) { "fix" } else { "action" }
      owner = entry.reopened_for else panic("a reopen records its owner")
      "reopened {kind} {given(entry, id)} for {owner}{aside(reason)}: {@text(id)}"
    }
    :offer(role, newcomer) => "began to hand over {role} to {newcomer}"
    :take_over(role) => "began to take over {role}, without an offer"
    :decide(id, owner) if owner == entry.by => "will accept #{id}: {@text(id)}"
    :decide(id, owner) => "will reassign #{id} to {owner}: {@text(id)}"
    :confirm(_) => {
      handover = entry.completed else panic("a confirm records its handover")
      outcome = if handover.owners.is_empty() { "no open items" } else { "" }
      "took over {handover.role} from {handover.from}: {outcome}"
    }
    :cancel(role) => "canceled the handover of {role}, and nothing changed hands"
  }
}

fn describe_doubted(ids: [ItemId]) -> Text {
  if ids.is_empty() { return "" }

  named = ids.first_items(max_named_items).map(id => "#{id}")
  rest: Text = if ids.size > named.size { " and {ids.size - named.size} more" } else { "" }
  ", putting {named.join(", ")}{rest} in doubt"
}

expect describe_doubted([1, 2, 3, 4, 5, 6, 7, 8, 9, 10]).ends_with(" #9, #10 in doubt")

// Names an item that this entry gave to somebody.
fn given(entry: Entry, id: ItemId) -> Text {
  at = entry.given_in_doubt.partition_point(other => other < id)
  if entry.given_in_doubt.get(at) == id { "#{id} (IN DOUBT)" } else { "#{id}" }
}

fn describe_move(entry: Entry, id: ItemId) -> Text {
  handover = entry.completed else panic("only a confirm moves items")
  "{given(entry, id)} to {handover.owners[id]}"
}
