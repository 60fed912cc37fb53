// The changes that a responder can make to an incident, and how the record keeps them.
import ./words { Name, Note }

// An entry's place in its incident's record, counting from 1.
pub type EntryNumber = Size

pub type Change =
  | open(title: Note)
  | join
  | leave
  | take_role(role: Name)
  | release_role(role: Name)

pub data Entry { at: Moment, by: Name, change: Change }
