// How much one request may ask of the server.
import server/http

// For routes that read or check polygons.
pub const for_geometry = http.Options { max_body: 4 << 20, cpu: 20s }

// For routes that list a filing's defects, or a parcel's ancestors. A report can be 300 MB, and
// takes several times that to build. The largest replat takes over 10 s on a fast machine.
pub const for_reports = http.Options { ..for_geometry, memory: 2 << 30, cpu: 60s, time_limit: 60s }

// Geometry is checked inside transactions, and the database hears nothing meanwhile. So it has to
// wait for as long as a request may last, and not its usual 3 s.
pub const max_pause_in_transaction = 60s

pub const max_filing_corners = 10_000

// For a replat.
pub const max_parents = 100
pub const max_parent_corners = 10_000

// Each point where a replat's old and new lines cross can add hundreds of digits to a transfer's
// area.
pub const max_crossings = 2_000

// For each surveyor, so that a stolen tablet can't fill the database.
pub const max_pending_filings = 1_000
