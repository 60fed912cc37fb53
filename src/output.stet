// What a console has yet to be sent. A listing can run to megabytes, so it's put into words a chunk
// at a time, as the client takes it. Each line gets its mark and its ending here.
import ./listing { Listing, Place }
import ./views { Confirm }

const chunk_size = 32 << 10

// How a line begins. A reply is any number of details, and then an `ok` or an `error`.
pub table Mark | prefix: Str {
  detail       | "  "
  ok           | "ok "
  error        | "error "
  news         | "* "
  prompt       | "> "
}

pub type Output {
  queue: Deque<(Mark, Listing)> = Deque(),
  place: Place = Place(),    // How far the first listing has got.
  unfinished: Rest? = none,  // What's left of the line that was begun last.
}

type Rest { confirm: Confirm, next_part: Size = 0 }

pub fn Output.new() -> Output { Output {} }

// It keeps the caller's listing, since a full server has no room for a copy of a long one.
pub fn Output.add(edit self, mark: Mark, take listing: Listing) {
  @queue.push_back((mark, listing))
}

pub fn Output.add_line(edit self, mark: Mark, take words: Text) { @add(mark, :texts([words])) }

pub fn Output.next_chunk(edit self) -> Text? {
  var chunk = ""
  while chunk.size < chunk_size and not @queue.is_empty() {
    if @unfinished is none { @begin_line(edit chunk) } else { @continue_line(edit chunk) }
  }

  if chunk.is_empty() { none } else { chunk }
}

// If the first listing has no more lines, this moves on to the next one instead.
fn Output.begin_line(edit self, edit chunk: Text) {
  (mark, listing) = @queue[0]
  line = listing.next_line(edit @place) else {
    _ = @queue.pop_front()
    @place = Place()
    return
  }

  chunk.add(mark.prefix)
  chunk.add(line.words)
  if take line.rest is some(confirm) { @unfinished = Rest { confirm } } else { chunk.add("\n") }
}

fn Output.continue_line(edit self, edit chunk: Text) {
  if edit @unfinished is some(rest) and rest.confirm.part(rest.next_part) is some(words) {
    chunk.add(words)
    rest.next_part += 1
  } else {
    chunk.add("\n")
    @unfinished = none
  }
}
