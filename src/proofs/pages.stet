// Lemmas about counting the items on a page.
part of briefing

proof fn changes_count(
  incident: Incident,
  reader: Name,
  entries: [MapEntry<ItemId, Item>],
  last: Int,
) {
  claim entries
      .filter_map(entry => unread_change(incident, reader, entry.value))
      .count(number => number <= last)
    == entries.count(
      entry => incident.is_unread(reader, entry.value) and entry.value.changed <= last
    )
}

// In a sorted list, at most `at` numbers are below the one at `at`, and more than that reach it.
proof fn counts_around(numbers: [EntryNumber], at: Size) {
  require numbers.is_sorted()
  claim if numbers.get(at) is some(middle) {
    numbers.count(number => number <= middle - 1) <= at < numbers.count(number => number <= middle)
  }
}

proof fn unread_after_page(
  before: Incident,
  after: Incident,
  reader: Name,
  entries: [MapEntry<ItemId, Item>],
  through: EntryNumber,
) {
  require after.read_through(reader) == max(through, before.read_through(reader))
  claim entries.count(entry => after.is_unread(reader, entry.value))
    == entries.count(entry => before.is_unread(reader, entry.value)) - entries.count(
      entry => before.is_unread(reader, entry.value) and entry.value.changed <= through
    )
}
