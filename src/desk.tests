// One console, as the person at it sees it. It checks what the server prints against the plain
// model, and knows nothing of the server's own state.
import ./model { Model }
import ./words { Name }

// What a read-back's prompt asks for.
pub type Asked = acknowledge | decide(Int) | confirm

pub data Desk {
  connection: Name,
  person: Name,
  incident: Name? = none,
  heard: Int = 0,    // The last entry that it was told of.
  briefed: Int = 0,  // How far the briefings of this incident have gone, on this connection.
  offered: Int = 0,  // The last `ack N` that it was given, whatever has happened since.
  asked: Asked? = none,
  prompt: List<Text> = [],       // The lines of its last prompt, after the heading.
  owed: List<(Name, Int)> = [],  // Entries on other incidents that it has yet to be told of.
}

// The output has to tell of each entry that's owed, and of nothing else on another incident.
pub fn Desk.read_notices(edit self, output: Str) {
  notices = output.lines().filter_map(line => {
    words = (try line.strip_prefix("* ")).words().list()
    number = try words[1].strip_prefix("#")
    "{words[0]} {number}"
  })

  expect (@connection, notices) == (@connection, @owed.map(entry => "{entry.0} {entry.1}"))
  @owed.clear()
}

// The model has to be as it stood when this was printed.
pub fn Desk.read(edit self, edit model: Model, output: Str) {
  var listed = List<Text>()
  for line in output.lines() {
    words = line.words().list()
    if line.starts_with("> read-back") {
      @prompt.clear()
    } else if line.strip_prefix("> ") is some(rest) {
      @prompt.push(rest)
    }

    if line.starts_with("* #") or line.starts_with("ok #") {
      @heard += 1
      expect words[1] == "#{@heard}"
    } else if line.starts_with("  #") or line.starts_with("> #") {
      listed.push(line[2..])
      continue
    } else if line.contains("unread; once") or line == "ok nothing unread" {
      @read_page(edit model, listed, line.cut(' ').1 else "")
      if words[0] == ">" { @take_prompt(model, :acknowledge) }
    } else if line.contains("left to decide") {
      id = words[words.size - 2].to_int() else panic("a prompt names its item")
      @expect_items(model, listed, [id])
      @take_prompt(model, :decide(id))
    } else if line.starts_with("> nothing else is open") {
      @expect_outlook(model, listed)
      @take_prompt(model, :confirm)
    } else if line.starts_with("ok joined") {
      @expect_welcome(model, listed, line)
    }

    listed.clear()
  }
}

fn Desk.read_page(edit self, edit model: Model, listed: [Text], instruction: Str) {
  unread = model.unread_by(@person)
  through = unread.map(id => model.changed[id]).sorted().get(24) else model.latest
  page = unread.filter(id => model.changed[id] <= through)
  @expect_items(model, listed, page)
  for id in page { model.on_screen.add((@connection, id)) }
  @briefed = max(@briefed, through)

  if unread.is_empty() {
    expect instruction == "nothing unread"
  } else {
    expect instruction
      == "{page.size} of {unread.size} unread; once you've read this: ack {through}"
    @offered = through
  }
}

// Joining shows the open items, and then each retraction that hasn't been acknowledged.
fn Desk.expect_welcome(self, model: Model, listed: [Text], line: Str) {
  @expect_items(model, listed, model.owners.keys().sorted() + unread_retractions(model, @person))
  unread = model.unread_by(@person).size
  expect line.cut(',').1 == if unread == 0 { none } else { some(" {unread} unread: brief"[..]) }
}

pub fn unread_retractions(model: Model, person: Name) -> List<Int> {
  model.unread_by(person).filter(id => model.statuses[id] is :retracted)
}

// Each item's text is its incident's name.
fn Desk.expect_items(self, model: Model, listed: [Text], ids: [Int]) {
  expect listed.map(line => "{line.cut(',').0}") == ids.map(id => heading(model, id))
  for at, line in listed {
    expect line.ends_with(": {@incident else ""}")
    if model.owners.get(ids[at]) is some(owner) {
      expect line.contains(", owner {owner}{rests_on(model, ids[at])}: ")
    } else {
      expect not line.contains("rests on")
    }
  }
}

fn heading(model: Model, id: Int) -> Text {
  "#{id} {model.statuses[id].label}{if model.is_in_doubt(id) { " IN DOUBT" } else { "" }}"
}

fn rests_on(model: Model, id: Int) -> Text {
  findings = model.findings_under(id).map(finding => {
    "#{finding}{if model.statuses[finding] is :retracted { " RETRACTED" } else { "" }}"
  })

  if findings.is_empty() { "" } else { " (rests on {findings.join(", ")})" }
}

fn Desk.expect_outlook(self, model: Model, listed: [Text]) {
  offer = model.offer_to(@person) else panic("only a newcomer is prompted")
  expect listed == model.owners.keys().sorted().map(id => {
    owner = model.owners[id]
    fate: Text = if owner == offer.from {
      "going to {offer.choices[id]}"
    } else {
      "staying with {owner}"
    }

    "{heading(model, id)}, {fate}{rests_on(model, id)}: {@incident else ""}"
  })
}

fn Desk.take_prompt(edit self, model: Model, asked: Asked) {
  @asked = asked
  expect @asked == due_prompt(model, @person)
}

// However long ago a newcomer's last prompt was printed, it has to be one that they can act on now.
pub fn Desk.expect_true_prompt(self, model: Model) {
  offer = model.offer_to(@person) else return
  expect @asked == due_prompt(model, @person)

  (listed, instruction) = (@prompt[..@prompt.size - 1], @prompt[@prompt.size - 1])
  match @asked else panic("a newcomer always has a prompt due") {
    :acknowledge => {
      unread = model.unread_by(@person).map(id => "#{id}")
      for line in listed { expect unread.has("{line.cut(' ').0}") }
    }
    :decide(_) => expect instruction.starts_with("{model.undecided(offer).size} item")
    :confirm => @expect_outlook(model, listed)
  }
}

fn due_prompt(model: Model, person: Name) -> Asked? {
  offer = try model.offer_to(person)
  if not model.unread_by(person).is_empty() { return :acknowledge }
  :decide(model.undecided(offer).first() else return :confirm)
}
