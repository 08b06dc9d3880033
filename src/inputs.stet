// What the requests of several routes have in common.
import server/http
import server/owned
import ./access { ReportId }

// Reads a list's `after` and `limit` from the query string.
pub type Paging = owned.Wanted<1000>

pub type ReportIds = List<ReportId> where not it.is_empty(), "must name at least one report"

// The limits of a route that takes `ReportIds`. They have room for the ids of some 200,000 reports,
// and time to compare them with a million more.
pub const many_reports = http.Options { max_body: 2_000_000, cpu: 3s }

// No text can be stored with a NUL, and these two differ only in when that gets its 400.

// Postgres refuses a NUL in this as it's saved, so any 404 or 409 comes first.
pub type FreeText = Text where it.char_count() <= 2000, "must be at most 2000 characters"

// A NUL in this is refused with the body, before any 404 or 409, as a clearing's has to be.
pub type FreeTextWithoutNul = Text
  where it.char_count() <= 2000 and not it.bytes.has(0),
    "must be at most 2000 characters, with no NUL"
