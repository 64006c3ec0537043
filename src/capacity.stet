// How much the server has room for.
import runtime
import settings
import system

// The most entries that all teams' filters may have together.
pub data Capacity { max_entries: Int }

// About what an entry takes in the costliest filters, with their reports.
const bytes_per_entry = 312

// For the scans and uploads that are under way, and the quarter of the limit that the store leaves
// free.
const working_memory = 300 << 20

pub fn from_settings() -> Capacity {
  // `settings.int` would take an empty value for one that isn't set.
  max_entries = match Env.get("MAX_ENTRIES") {
    none => default_max_entries(memory_limit())
    some(text) if text.to_int() is some(chosen) and chosen >= 1 => chosen
    some(_) => fail settings.invalid("MAX_ENTRIES", "has to be a whole number from 1 up")
  }

  Capacity { max_entries }
}

fn memory_limit() -> Size { Size(runtime.read(:memory_limit) else system.no_limit) }

// A server that's too small to spare `working_memory` still gets a little, since its scans are
// small too.
fn default_max_entries(limit: Size) -> Int {
  claim result * bytes_per_entry <= limit / 2

  // With 600M, one team can fill its quota.
  claim if limit >= 600 << 20 { result >= 1_000_000 }

  (limit - working_memory).clamp(limit / 16, limit / 2) / bytes_per_entry
}

pub fn max_entries() -> Int { settings.Given<Capacity>.get().max_entries }

// For all large uploads and downloads together. The library's default is a quarter of the limit,
// which would leave a full server nothing to scan with.
pub fn max_body_memory() -> Size { memory_limit() / 16 }

// A filter takes about ten times its body's size from when it's parsed until it's saved, so uploads
// take turns at that. One that's larger than this goes alone.
pub fn max_bytes_being_parsed() -> Size { memory_limit() / 256 }

// A scan takes up to about 1 KB for each entry while it runs, and scans share an eighth of the
// limit. One that's larger than this goes alone.
pub fn max_entries_being_scanned() -> Size { memory_limit() / 8 / 1024 }
