// Route options for the work that grows with a whole cue list. It takes milliseconds in most shows,
// but in the largest one it's past the server's usual limits (test/run.stet times it).
import server/http

// One edit can change 2,000 lights in each of 2,000 cues. A reply has to list all of that, and so
// may the restores that confine it.
const memory = 1 << 30

// The read goes on behind other requests, even while the server is busy. That only covers the work
// inside `database.read`, so write a large reply's JSON there too.
pub const long_read = http.Options { slow: :cut, memory }

// A reply is copied once its read has ended, and a request that reaches its CPU limit just then
// gets 500. The largest entry or notice would reach the usual limit there, so this one is well past
// it.
pub const largest_reply = http.Options { ..long_read, cpu: 2s }

// The change may rewrite every cue, or work out what a note does to each.
pub const long_write = http.Options { cpu: 3s, memory }
