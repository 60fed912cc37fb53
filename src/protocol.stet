// Parses a line into a request.
import ./change { Change, EntryNumber, ItemId }
import ./rejection { Rejection }
import ./words { FreeText, Name }

pub type Request =
  | help
  | quit
  | incidents
  | open(incident: Name, title: FreeText)
  | join(incident: Name)
  | status
  | findings
  | brief
  | acknowledge(through: EntryNumber)
  | log(after: EntryNumber)
  | accept(item: ItemId)
  | change(Change)

pub const help = """
  incidents                 list the incidents
  open INCIDENT TITLE       open one, with you as its commander
  join INCIDENT             join one, and point this console at it
  leave                     go off the incident, once you hold nothing
  status                    show who holds what
  brief                     show what you haven't read, a page at a time
  ack N                     say that you've read that page
  log [AFTER]               show the record, a page at a time
  take ROLE                 take a role that nobody holds
  release ROLE              give up a role that's no longer needed
  finding TEXT              record something that you've found out
  retract N REASON          withdraw a finding that proved wrong
  findings                  list them all
  action OWNER TEXT         record an action
  fix TEXT                  record a temporary fix, which you own
  assign N OWNER            give an open action or fix to somebody else
  link N FINDING            say that an open action or fix rests on a finding
  unlink N FINDING REASON   take that link away
  done N [NOTE]             finish an action
  drop N REASON             end an action that won't be carried out
  remove N [NOTE]           say that a fix has been taken out
  adopt N NOTE              keep a fix for good, under your name
  reopen N REASON           give an ended action or fix back to its last owner, or else to you
  handover ROLE NEWCOMER    offer a role, with all of your open items
  takeover ROLE             start a handover to you, if the holder can't be reached
  accept N                  in a read-back, say that you'll own an item
  reassign N OWNER          in a read-back, say that somebody else will
  confirm ROLE              end your read-back, and take the role
  cancel ROLE               call off a handover
  close                     close the incident, once no fix is temporary
  help, quit
  """

// Returns the token in a `login TOKEN` line.
pub fn parse_login(line: [u8]) -> Text? {
  var arguments = Arguments { rest: (try line.utf8()).trim() }
  if arguments.word().lower_ascii() == "login" { arguments.rest } else { none }
}

pub fn parse(line: [u8]) -> Request {
  // Numbers alone never count as a note or a reason.
  claim if succeeds and result is :change(change) and note_or_reason_in(change) is some(reason) {
    any c in reason.bytes { c is not '0'..='9' | '#' | ',' | ' ' }
  }

  var arguments = Arguments { rest: (line.utf8() else fail Rejection.bad_text).trim() }
  request: Request = match arguments.word().lower_ascii() {
    "help" => :help
    "quit" => :quit
    "incidents" => :incidents
    "open" => :open(arguments.name(), arguments.text())
    "join" => :join(arguments.name())
    "close" => :change(:close)
    "leave" => :change(:leave)
    "status" => :status
    "log" => :log(if arguments.rest.is_empty() { 0 } else { arguments.number() })
    "take" => :change(:take_role(arguments.name()))
    "release" => :change(:release_role(arguments.name()))
    "finding" => :change(:add_finding(arguments.text()))
    "retract" => :change(:retract(arguments.number(), arguments.note_or_reason()))
    "brief" => :brief
    "ack" => :acknowledge(arguments.number())
    "findings" => :findings
    "action" => :change(:add_action(arguments.name(), arguments.text()))
    "fix" => :change(:add_fix(arguments.text()))
    "assign" => :change(:assign(arguments.number(), arguments.name()))
    "link" => :change(:link(arguments.number(), arguments.number()))
    "unlink" => :change(:unlink(arguments.number(), arguments.number(), arguments.note_or_reason()))
    "done" => :change(:finish_action(arguments.number(), arguments.optional_note()))
    "drop" => :change(:drop_action(arguments.number(), arguments.note_or_reason()))
    "remove" => :change(:remove_fix(arguments.number(), arguments.optional_note()))
    "adopt" => :change(:adopt_fix(arguments.number(), arguments.note_or_reason()))
    "reopen" => :change(:reopen(arguments.number(), arguments.note_or_reason()))
    "handover" => :change(:offer(arguments.name(), arguments.name()))
    "takeover" => :change(:take_over(arguments.name()))
    "accept" => :accept(arguments.number())
    "reassign" => :change(:decide(arguments.number(), arguments.name()))
    "confirm" => :change(:confirm(arguments.name()))
    "cancel" => :change(:cancel(arguments.name()))
    else => fail Rejection.unknown_command
  }

  if not arguments.rest.is_empty() { fail Rejection.bad_arguments }
  request
}

// This has no `else`, so a new kind of change has to say whether it has one.
spec fn note_or_reason_in(change: Change) -> FreeText? {
  match change {
    :finish_action(_, note) | :remove_fix(_, note) => note
    :retract(_, reason) | :unlink(_, _, reason) | :drop_action(_, reason) => reason
    :adopt_fix(_, reason) | :reopen(_, reason) => reason
    :open(_) | :add_finding(_) | :add_action(_, _) | :add_fix(_) => none
    :close | :join | :leave | :take_role(_) | :release_role(_) | :assign(_, _) | :link(_, _) => none
    :offer(_, _) | :take_over(_) | :decide(_, _) | :confirm(_) | :cancel(_) => none
  }
}

// The part of a line that hasn't been read yet.
type Arguments { rest: Text }

// Returns an empty text at the end of the line.
fn Arguments.word(edit self) -> Text {
  line = replace(edit @rest, "")
  (word, rest) = line.cut(' ')
  @rest = (rest else "").trim_start()
  word
}

fn Arguments.name(edit self) -> Name {
  if @rest.is_empty() { fail Rejection.bad_arguments }
  Name.of(@word().lower_ascii()) else fail Rejection.bad_name
}

// The console prints numbers as #7, so it reads them that way too.
fn Arguments.number(edit self) -> EntryNumber {
  number = @word().trim_prefix("#").parse_digits(10) else fail Rejection.bad_arguments
  EntryNumber.of(number) else fail Rejection.bad_arguments
}

// Takes the rest of the line, as what help calls TEXT or TITLE.
fn Arguments.text(edit self) -> FreeText {
  if @rest.is_empty() { fail Rejection.bad_arguments }
  FreeText.of(replace(edit @rest, "")) else fail Rejection.bad_text
}

// Takes the rest of the line, as what help calls NOTE or REASON. That follows an item's number, so
// numbers alone were probably meant as more items.
fn Arguments.note_or_reason(edit self) -> FreeText {
  if @rest.is_empty() { fail Rejection.bad_arguments }
  if @rest.bytes.all(c => c is '0'..='9' | '#' | ',' | ' ') { fail Rejection.only_numbers }
  @text()
}

fn Arguments.optional_note(edit self) -> FreeText? {
  if @rest.is_empty() { none } else { @note_or_reason() }
}
