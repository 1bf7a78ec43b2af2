// How much one request may ask of the server.
import server/http

// For routes that read or check polygons.
pub const for_geometry = http.Options { max_body: 4 << 20, cpu: 20s }

pub const max_filing_corners = 10_000

// For each surveyor, so that a stolen tablet can't fill the database.
pub const max_pending_filings = 1_000
