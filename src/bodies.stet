// Bodies that may be left out. A route that took no body would ignore one, and so might do
// something other than what it was asked.
import json { Json }
import server/http { Body, Later }

// A body that was sent is read as strictly as any other.
pub fn read_if_sent<T: http.Input>(sent: Body, body: Later<T>) -> T? {
  if sent.bytes.is_empty() { none } else { body.read() }
}

pub data NoFields is Json {}

// Refuses any body but `{}`.
pub fn check_empty(sent: Body, body: Later<NoFields>) { _ = read_if_sent(sent, body) }
