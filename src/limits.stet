// How much one request may ask of the server.
import server/http

// For routes that read or check polygons.
pub const for_geometry = http.Options { max_body: 4 << 20, cpu: 20s }
