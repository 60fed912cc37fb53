// One signed-in responder's console. It carries out each request, and writes what they should see.
// A change is confirmed only once it's on disk, and a view shows only what's on disk.
import error
import tasks
import server/rules
import server/saved_state
import ./briefing { Briefing }
import ./change { Change, EntryNumber, ItemId }
import ./listing { Incidents, Notices }
import ./output { Output }
import ./prompt { Prompter }
import ./protocol { Request }
import ./rejection { Rejection }
import ./state { database, State }
import ./views { View }
import ./words { Name }

const entries_per_page = 100
const no_room_status = 507  // The store fails with this if memory or the disk is full.

pub type Session {
  name: Name,
  incident: Name? = none,  // The one that commands apply to.
  announced: EntryNumber = 0,  // The console has been told of its entries up to this one.
  briefed: EntryNumber = 0,  // Its briefings have gone this far, so that much can be acknowledged.
  prompter: Prompter = Prompter(),
  next_notice: Int,  // The first of its responder's notices that it hasn't dealt with.
  output: Output = Output(),
  pub readonly has_quit: Bool = false,
}
  claim every method { @name == old @name }

pub fn Session.new(name: Name) -> Session {
  claim result.name == name

  current = database.state()
  var session = Session { name, next_notice: current.notice_count(name) }
  session.output.add(:detail, :incidents(Incidents { state: current, reader: name, scope: :live }))
  session.output.add_line(:ok, "signed in as {name}")
  session
}

pub fn Session.next_output(edit self) -> Text? { @output.next_chunk() }

pub fn Session.respond(edit self, line: [u8]) {
  @run(protocol.parse(line)) catch e {
    @output.add_line(:error, match e {
      Rejection(reason) => "{reason.code()}: {reason.message}"
      error.Error(failure) => describe_failed_save(failure)
      tasks.StopReport(report) => describe_stopped_save(report)
    })
  }
}

fn describe_failed_save(failure: error.Error) -> Text {
  Log.line("can't save a change: {failure}")
  describe_unconfirmed(not failure.had_no_effect(), failure.status == no_room_status)
}

// Near the memory limit, the runtime stops a change to a large incident before the store can refuse
// it. So each change is isolated, or that would end its console without a reply.
fn describe_stopped_save(report: tasks.StopReport) -> Text {
  Log.line("can't save a change: {report}")
  if report.reason is :panic { panic("a change panicked") }
  describe_unconfirmed(report.had_side_effect, report.reason is :memory)
}

fn describe_unconfirmed(may_be_saved: Bool, lacks_room: Bool) -> Text {
  if may_be_saved {
    return "maybe_saved: that may have been saved; check before you repeat it"
  }

  if not lacks_room { return "not_saved: nothing changed; try again" }
  "server_full: nothing changed; whoever runs the server must give it more memory or disk"
}

fn Session.show_items(edit self, view: View, take ids: List<ItemId>) {
  @output.add(:detail, :items(view, ids))
}

fn Session.show_status(edit self, view: View) {
  @output.add(:detail, :texts(view.status_heading()))
  @show_items(view, view.open_items())
}

// Unless it fails, it writes the whole reply.
fn Session.run(edit self, request: Request) {
  summary: Text = match request {
    :help => {
      @output.add(:detail, :texts(protocol.help.lines().map(line => "{line}")))
      "help"
    }
    :quit => {
      @has_quit = true
      "bye"
    }
    :incidents => {
      current = database.state()
      @output.add(:detail, :incidents(Incidents { state: current, reader: @name, scope: :all }))
      current.incidents.size().with_noun("incident", "incidents")
    }
    :open(incident, title) => {
      number = @save(incident, :open(title))
      @point_at(incident, number)
      return @output.add(:ok, :event(@view(), number))
    }
    :join(incident) => @join(incident)
    :status => {
      view = @view()
      @show_status(view)
      "status as of #{view.incident.latest}"
    }
    :findings => {
      view = @view()
      ids = view.findings()
      count = ids.size
      @show_items(view, ids)
      count.with_noun("finding", "findings")
    }
    :brief => @brief(@view())
    :acknowledge(through) => {
      @acknowledge(through)
      @brief(@view())
    }
    :log(after) => @show_record(after)
    :accept(id) => return @change(:decide(id, @name))
    :change(:close) => return @close()
    :change(:leave) => return @leave()
    :change(change) => return @change(change)
  }

  @output.add_line(:ok, summary)
}

fn Session.view(self) -> View {
  View(database.state(), @incident else fail Rejection.not_joined)
}

fn Session.point_at(edit self, incident: Name, latest: EntryNumber) {
  @incident = incident
  @announced = latest
  @briefed = 0
  @prompter = Prompter()
}

fn Session.save(self, incident: Name, change: Change) -> EntryNumber {
  // A change is made in the signed-in responder's name, and fails unless the store has saved it.
  claim before State.apply(_, name, by, made, _) {
    name == incident and by == @name and made == change
  }

  claim if succeeds { saved_state.Database.change returned _ }

  tasks.isolated(count_frozen: false, () => {
    database.change(rules.no_caller(), (state, tx) => state.apply(incident, @name, change, tx.now))
  })
}

// Saves a change to this console's incident. Returns the incident after it and its entry's number.
// The caller has to reply with that entry.
fn Session.carry_out(edit self, change: Change) -> (View, EntryNumber) {
  claim if succeeds { Session.save(_, _, change) returned _ }

  @prompter.repeat()  // A read-back says what comes next, whether or not this works.
  number = @save(@incident else fail Rejection.not_joined, change) catch Rejection(reason) {
    current = @view()
    @show_items(current, current.obstacles(@name, reason))
    fail reason
  }

  view = @view()

  // Others' changes may have been saved first, and the console shows them all in order.
  @announce_through(view, number - 1)
  @announced = number
  (view, number)
}

fn Session.change(edit self, change: Change) {
  claim if succeeds { Session.save(_, _, change) returned _ }

  (view, number) = @carry_out(change)
  @output.add(:ok, :event(view, number))
}

// The reply lists the actions that are left as follow-ups.
fn Session.close(edit self) {
  claim if succeeds { Session.save(_, _, Change.close) returned _ }

  (view, number) = @carry_out(:close)
  @show_items(view, view.open_items())
  @output.add(:ok, :event(view, number))
}

fn Session.leave(edit self) {
  claim if succeeds { Session.save(_, _, Change.leave) returned _ }

  (view, number) = @carry_out(:leave)

  // This comes before the console moves, or what was just announced would come again as notices.
  @announce_notices(view.state)
  @incident = none
  @output.add(:ok, :event(view, number))
}

// Somebody who reconnects is on the incident already, and gets back in even if nothing can be
// saved.
fn Session.join(edit self, incident: Name) -> Text {
  if not database.state().incident(incident).responders.has(@name) {
    _ = @save(incident, :join) catch Rejection(:already_joined) {}
  }

  view = View(database.state(), incident)
  @point_at(incident, view.incident.latest)
  @show_status(view)
  @show_items(view, view.unread_retractions(@name))
  unread = briefing.next_page(view.incident, @name).unread
  if unread == 0 { "joined {incident}" } else { "joined {incident}, {unread} unread: brief" }
}

fn Session.show_record(edit self, after: EntryNumber) -> Text {
  view = @view()
  last = min(after + entries_per_page, view.incident.latest)
  @output.add(:detail, :entries(view, after, last))
  if last < view.incident.latest { "there's more: log {last}" } else { "end of the record" }
}

// ## Briefings

// Shows the next page, and returns what to do about it.
fn Session.brief(edit self, view: View) -> Text {
  if view.incident.handovers.has(@name) {
    @prompter.repeat()
    return "your read-back goes on"
  }

  page = @turn_page(view)
  @show_items(view, page.items)
  page.instruction()
}

// The caller has to show this page, since the responder may now acknowledge it.
fn Session.turn_page(edit self, view: View) -> Briefing {
  page = briefing.next_page(view.incident, @name)
  @briefed = max(@briefed, page.through)
  page
}

// An item that has changed since it was shown has a later number than that page, so it stays
// unread.
fn Session.acknowledge(self, through: EntryNumber) {
  // A console acknowledges only for its own responder and incident, and as far as it has briefed.
  claim before State.acknowledge(_, name, reader, last) {
    name == @incident and reader == @name and last == through and last <= @briefed
  }

  incident = @incident else fail Rejection.not_joined
  if through > @briefed { fail Rejection.not_shown }
  tasks.isolated(count_frozen: false, () => {
    database.change(rules.no_caller(), (state, _) => state.acknowledge(incident, @name, through))
  })
}

// ## News and prompts

// Returns a watch that's due once `announce` has something to say.
pub fn Session.watch(self) -> saved_state.Watch {
  database.watch(state => {
    if state.notice(@name, @next_notice) is not none { return true }

    incident = @incident else return false
    if state.has_entry(incident, @announced + 1) { return true }

    // An acknowledgment on another console moves a read-back on, without adding an entry.
    shown = @prompter.read_through() else return false
    state.incidents.get(incident)?.read_through(@name) != shown
  })
}

// News comes from the record and isn't queued, so a slow client holds up nobody and misses none.
// Call this after every reply. It catches up with one state, so if the console then moves, a notice
// that's left over is one that it hasn't been told of.
pub fn Session.announce(edit self) {
  view = @view() catch _ { return @announce_notices(database.state()) }  // It isn't on an incident.
  @announce_through(view, view.incident.latest)
  @announce_notices(view.state)
  @prompt(view)
}

fn Session.announce_notices(edit self, state: Frozen<State>) {
  notices = Notices {
    state,
    reader: @name,
    first: @next_notice,
    own: @incident,
    announced: @announced,
  }

  @output.add(:news, :notices(notices))
  @next_notice = state.notice_count(@name)
}

fn Session.announce_through(edit self, view: View, last: EntryNumber) {
  @output.add(:news, :entries(view, @announced, last))
  @announced = last
}

fn Session.prompt(edit self, view: View) {
  due = @prompter.next(view.incident, @name) else return
  @output.add_line(:prompt, "read-back of {due.role} from {due.from}")
  instruction: Text = match due.question {
    :read_briefing => {
      page = @turn_page(view)
      @output.add(:prompt, :items(view, page.items))
      page.instruction()
    }
    :decide(id, left) => {
      @output.add(:prompt, :items(view, [id]))
      "{left.with_noun("item", "items")} left to decide: accept {id}, or reassign {id} OWNER"
    }
    :confirm(_) => {
      @output.add(:prompt, :fates(view, @name, view.open_items()))
      "nothing else is open: confirm {due.role}, or cancel {due.role}"
    }
  }

  @output.add_line(:prompt, instruction)
}
