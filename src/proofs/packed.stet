// Lemmas about a row's runs.
part of packed

proof fn no_run_ends(row: [u8], from: Int, to: Int) {
  require 0 <= from <= to <= row.size <= max_run_end
  require every x in from..to { not ends_run(row, x) }
  claim runs_before(row, to) == runs_before(row, from)
}

proof fn runs_only_grow(row: [u8], from: Int, to: Int) {
  require 0 <= from <= to <= row.size <= max_run_end
  claim runs_before(row, from).size <= runs_before(row, to).size
}

// Where the run with this index starts.
spec fn start_of(runs: [Run], index: Int) -> Int {
  if 0 < index <= runs.size { runs[index - 1].end } else { 0 }
}

// Each run starts where the last one ended, has the row's color all along, and ends where that
// does.
spec fn are_runs_of(runs: [Run], row: [u8]) -> Bool {
  (every index, run in runs {
    start_of(runs, index) < run.end <= row.size and ends_run(row, run.end - 1)
  })
    and (every index, run in runs {
      every x in start_of(runs, index)..run.end { row[x] == run.color }
    })
    and every later in 0..runs.size {
      every index in 0..later { runs[index].end < runs[later].end }
    }
}

proof fn runs_describe(row: [u8], count: Int) {
  require 0 <= count <= row.size <= max_run_end

  spec runs = runs_before(row, count)
  spec covered = start_of(runs, runs.size)
  claim are_runs_of(runs, row)
  claim covered <= count
  claim every x in covered..count { not ends_run(row, x) and row.get(count) == row[x] }

  if count > 0 { runs_describe(row, count - 1) }
}

// Packed runs are in order, and cover exactly the row's width.
pub proof fn runs_cover_the_row(bytes: [u8], row: [u8]) {
  require packs(bytes, row), bytes.size != row.size

  spec runs = runs_in(bytes)
  claim are_runs_of(runs, row) and runs.size > 0 and start_of(runs, runs.size) == row.size
  claim row.size <= max_run_end

  runs_describe(row, row.size)
}

// Packing loses nothing.
pub proof fn unpacks_to_the_row(bytes: [u8], row: [u8]) {
  require packs(bytes, row), 1 <= row.size <= max_length
  claim unpacked(bytes, row.size) == row

  if bytes.size != row.size { runs_cover_the_row(bytes, row) }
}

// A row has just one packed form.
pub proof fn equal_rows_pack_alike(a: [u8], b: [u8], row: [u8]) {
  require packs(a, row), packs(b, row)
  claim a == b

  if suits_runs(row) {
    prove every at in 0..a.size { a[at] == b[at] } by {
      prove runs_in(a)[at / run_bytes] == stored_run(a, at / run_bytes)
    }
  }
}
