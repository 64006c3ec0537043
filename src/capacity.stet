// How much the server has room for.
import cores
import runtime
import settings
import system

// The most filters that all teams may have together, and the most entries in those.
pub data Capacity { max_filters: Int, max_entries: Int }

// About what an entry takes in the costliest filters, with their reports.
const bytes_per_entry = 312

// About the most that a filter takes apart from its entries, which is for 32 long tokens.
const bytes_per_filter = 8 << 10

// For the scans and uploads that are under way, and the quarter of the limit that the store leaves
// free.
const working_memory = 300 << 20

pub fn from_settings() -> Capacity {
  Capacity {
    max_filters: limit_setting("MAX_FILTERS") else default_max_filters(memory_limit()),
    max_entries: limit_setting("MAX_ENTRIES") else default_max_entries(memory_limit()),
  }
}

// `settings.int` would take an empty value for one that isn't set.
fn limit_setting(name: Literal) -> Int? {
  text = try Env.get(name)
  if text.to_int() is some(chosen) and chosen >= 1 { return chosen }
  fail settings.invalid(name, "has to be a whole number from 1 up")
}

fn memory_limit() -> Size { Size(runtime.read(:memory_limit) else system.no_limit) }

// A server that's too small to spare `working_memory` still gets a little, since its scans are
// small too.
fn default_max_entries(limit: Size) -> Int {
  claim result * bytes_per_entry <= limit / 2

  // With 600M, one team can fill its quota.
  claim if limit >= 600 << 20 { result >= 1_000_000 }

  (limit - working_memory).clamp(limit / 16, limit / 2) / bytes_per_entry
}

// This is small enough to come out of `working_memory`.
fn default_max_filters(limit: Size) -> Int {
  claim result * bytes_per_filter <= limit / 32
  claim if limit >= 600 << 20 { result >= 2000 }

  limit / 32 / bytes_per_filter
}

pub fn max_filters() -> Int { settings.Given<Capacity>.get().max_filters }

pub fn max_entries() -> Int { settings.Given<Capacity>.get().max_entries }

// For all large uploads and downloads together. The library's default is a quarter of the limit,
// which would leave a full server nothing to scan with.
pub fn max_body_memory() -> Size { memory_limit() / 16 }

// A filter takes about ten times its body's size from when it's parsed until it's saved, so uploads
// take turns at that. One that's larger than this goes alone.
pub fn max_bytes_being_parsed() -> Size { memory_limit() / 256 }

// A scan takes up to about 1 KB for each entry while it runs, and scans share an eighth of the
// limit. One that's larger than this goes alone.
pub fn max_entries_being_scanned() -> Size { memory_limit() / 8 / 1024 }

// The largest sheet takes about 100 MB while it's built, and keeps a core busy.
pub fn max_downloads_being_built() -> Int {
  max(1, min(memory_limit() / (256 << 20), cores.count()))
}
