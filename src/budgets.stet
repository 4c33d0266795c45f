// Route options for the work that grows with a whole cue list. It takes milliseconds in most shows,
// but in the largest one it's past the server's usual limits (test/run.stet times it).
import server/http

// The read goes on behind other requests, even while the server is busy. That only covers the work
// inside `database.read`, so write a large reply's JSON there too.
pub const long_read = http.Options { slow: :cut }

// The change may rewrite every cue, or remove a member's notice of every note.
pub const long_write = http.Options { cpu: 3s }
