// What a console has yet to be sent. A listing can run to megabytes, so it's put into words a chunk
// at a time, as the client takes it.
import ./change { EntryNumber }
import ./views { AlertList, EntryLine, IncidentList, Line, OutlookList, View }

const chunk_size = 32 << 10

// An incident's items are limited, so a listing can hold a `Line` for each. Entries, incidents and
// alerts aren't, so their pieces hold only how far they've got. So does an outlook's, since it can
// follow the longest listing.
type Piece =
  | text(Text)
  | event(EntryLine?)
  | listing(mark: Text, view: View, lines: List<Line>, next: Size)
  | entries(mark: Text, view: View, after: EntryNumber, last: EntryNumber)
  | incidents(IncidentList)
  | alerts(AlertList)
  | outlook(OutlookList)

pub type Output {
  pieces: Deque<Piece> = Deque(),
  entry: EntryLine? = none,  // The line that the first piece is partway through.
}

pub fn Output.new() -> Output { Output {} }

pub fn Output.add_line(edit self, line: Str) { @pieces.push_back(:text("{line}\n")) }

pub fn Output.add_event(edit self, take line: EntryLine) { @pieces.push_back(:event(line)) }

// Each line is sent after `mark`, and says what was true when `view` was made.
// It keeps the caller's list, since a full server has no room for a copy of a long one.
pub fn Output.add_listing(edit self, mark: Str, view: View, take lines: List<Line>) {
  @pieces.push_back(:listing(mark, view, lines, 0))
}

pub fn Output.add_entries(edit self, mark: Str, view: View, after: EntryNumber, last: EntryNumber) {
  @pieces.push_back(:entries(mark, view, after, last))
}

pub fn Output.add_incidents(edit self, take list: IncidentList) {
  @pieces.push_back(:incidents(list))
}

pub fn Output.add_alerts(edit self, take list: AlertList) { @pieces.push_back(:alerts(list)) }

pub fn Output.add_outlook(edit self, take list: OutlookList) { @pieces.push_back(:outlook(list)) }

pub fn Output.next_chunk(edit self) -> Text? {
  var chunk = ""
  while chunk.size < chunk_size and not @pieces.is_empty() {
    if edit @entry is some(line) {
      if line.next_words() is some(words) {
        chunk.add(words)
        continue
      }

      chunk.add("\n")
      @entry = none
    }

    match edit @pieces[0] {
      :text(text) => chunk.add(text)
      :event(unsent) => if unsent.take() is some(line) {
        @entry = line
        continue
      }
      :listing(mark, view, lines, next) => if lines.get(next) is some(line) {
        next += 1
        chunk.add("{mark}{view.words_for(line)}\n")
        continue
      }
      :entries(mark, view, after, last) => if after < last {
        after += 1
        @entry = view.entry(mark, after)
        continue
      }
      :incidents(list) => if list.next_line() is some(line) {
        chunk.add("  {line}\n")
        continue
      }
      :alerts(list) => if list.next_line() is some(line) {
        @entry = line
        continue
      }
      :outlook(list) => if list.next_line() is some(line) {
        chunk.add("> {line}\n")
        continue
      }
    }

    _ = @pieces.pop_front()
  }

  if chunk.is_empty() { none } else { chunk }
}
