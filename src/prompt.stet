// Decides when a console prints a read-back's prompt.
import ./briefing
import ./change { EntryNumber, ItemId }
import ./incident { Incident }
import ./words { Name }

// A prompt is printed again whenever any of this changes. A page isn't part of it, so news doesn't
// interrupt somebody who is reading one.
pub data Prompt { role: Name, from: Name, read_through: EntryNumber, question: Question }

pub type Question = read_briefing | decide(item: ItemId, left: Size) | confirm(Outlook)

// What would become of each open item if the newcomer confirmed now. It shares the incident, so a
// console can keep one at no cost.
pub type Outlook { incident: Frozen<Incident>, newcomer: Name }

// A console compares only its own outlooks on one incident. They're equal if they list the same
// items with the same fates, which only an entry can change. No item is ever removed.
pub Outlook is Equal {
  fn equals(self, other: Outlook) -> Bool {
    if @incident.latest == other.incident.latest { return true }

    newer = if @incident.latest > other.incident.latest { @incident } else { other.incident }
    newer.items.all((id, _) => @fate(id) == other.fate(id))
  }
}

fn Outlook.fate(self, id: ItemId) -> briefing.Fate? { briefing.fate(@incident, @newcomer, id) }

// A console is in read-back mode whenever its responder is a handover's newcomer. That's saved with
// the incident, so a new connection carries on where the last one was cut off.
fn current_prompt(incident: Frozen<Incident>, responder: Name) -> Prompt? {
  handover = try incident.handovers.get(responder)
  Prompt {
    role: handover.role,
    from: handover.from,
    read_through: incident.read_through(responder),
    question: match briefing.next_step(incident, responder, handover) {
      :read_briefing => :read_briefing
      :decide(id) => :decide(id, incident.undecided(handover).size)
      :confirm => :confirm(Outlook { incident, newcomer: responder })
    },
  }
}

// Remembers the prompt that a console has on its screen, if any, so that it isn't printed twice.
pub type Prompter { shown: Prompt? = none }

pub fn Prompter.new() -> Prompter { Prompter {} }

// Returns the prompt that the caller has to print now. There's none outside a read-back, or if it's
// the one that was printed last.
pub fn Prompter.next(edit self, incident: Frozen<Incident>, responder: Name) -> Prompt? {
  current = current_prompt(incident, responder)

  // It's replaced even if it's the same, or its outlook would keep an old incident in memory.
  if replace(edit @shown, current) == current { none } else { current }
}

// The next prompt is printed even if it hasn't changed.
pub fn Prompter.repeat(edit self) { @shown = none }

// Returns how far the newcomer had acknowledged when the prompt on the screen was printed.
pub fn Prompter.read_through(self) -> EntryNumber? { @shown?.read_through }
