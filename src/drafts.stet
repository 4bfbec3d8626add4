// The names of the hidden files that a run saves by. Later saves clear those that an interrupted
// run leaves, so no other name may be taken for one.
import file_trees

// A set has a file for each ink at most.
pub const max_set_size = 255

const prefix = ".fabric-saving~"

// The draft of a set's file with this index.
pub fn name_for(index: Size) -> Text { "{prefix}{index}" }

// Where an old file waits once it has made way for this draft, on a disk that can't swap them.
pub fn old_name(draft: Str) -> Text { "{draft}.old" }

// Stet's library saves NAME by way of .NAME.HASH.saving~. Returns NAME, which may be cut short.
fn unfinished_save_of(name: Str) -> Str? {
  if not file_trees.is_unfinished(name) { return none }
  (try (try name.strip_prefix(".")).strip_suffix(".saving~")).cut_last('.').0
}

pub fn is_unfinished_save(name: Str) -> Bool { unfinished_save_of(name) is not none }

// Returns true for a set's draft, the unfinished save of one, or an old file that has made way.
pub fn is_from_a_set(name: Str) -> Bool {
  draft = unfinished_save_of(name) else name.trim_suffix(".old")
  index = draft.strip_prefix(prefix)?.parse_digits(10) else return false
  index < max_set_size and draft == name_for(index)
}
