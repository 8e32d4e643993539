// The keys of the stored tables. Each is the one before it with a part added, so the rows of one
// contractor, run or farmer are found together. The store can only find rows in that way if their
// keys are tuples, so these aren't records. Read one with a pattern, or with a function here.

// The contractor, and the run's id.
pub type RunKey = (Text, Text)

// A run, and an address in lower case.
pub type Farmer = (Text, Text, Text)

// The farmer that a letter was written to, and the revision that it's about. So one revision can't
// write two letters to a farmer. A letter keeps its key when it's passed on, so ask `Entry.farmer`
// whom it's to now.
pub type LetterKey = (Text, Text, Text, Int)

pub fn farmer_at(contractor: Str, run_id: Str, address: Str) -> Farmer {
  (contractor, run_id, address.lower_ascii())
}

pub fn letter_key(written_to: Farmer, revision: Int) -> LetterKey {
  (contractor, run_id, address) = written_to
  (contractor, run_id, address, revision)
}

pub fn revision_of(key: LetterKey) -> Int {
  (_, _, _, revision) = key
  revision
}

// ## The terms that the claims use

pub spec fn run_of(key: LetterKey) -> RunKey {
  (contractor, run_id, _, _) = key
  (contractor, run_id)
}
