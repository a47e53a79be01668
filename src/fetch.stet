// Gets files from a server, and keeps "it isn't there" apart from "we couldn't find out".
import json { Json }
import tasks
import web

const max_attempts = 3
const max_redirects = 5
const max_calls_at_once = 8
const batch_size = 32

// These say that the server can't answer just now, whatever the file. The client waits and tries
// again, so each costs time as a timeout does.
const busy_statuses: List<u16> = [429, 502, 503, 504, 507]

// Only `absent` says that the file doesn't exist. The two that follow it hold their cause.
pub type Fetched<T> = got(T) | absent | unusable(Text) | unanswered(Text)

pub type Server { api: web.Client }

// The timeout is for each attempt.
pub fn Server.new(url: Url, timeout: Duration) -> Server {
  retry = web.Retry { max_attempts, statuses: busy_statuses }
  Server { api: web.Client { site: web.site(url), timeout, retry } }
}

pub fn Server.bytes(self, path: Url) -> Fetched<List<u8>> {
  claim if result is :absent { last web.Client.send returned sent and says_absent(sent) }
  claim if result is :got(_) { last web.Client.send returned sent and has_file(sent) }
  claim last web.Client.send returned sent and (result is not :unanswered(_)) == is_answer(sent)

  sent = @api.send(path, web.Request { max_redirects, decompress: true })
  match sent {
    :response(response) => match response.status {
      200 => :got(response.body)
      404 | 410 => :absent
      status => without_file(status, "the server responded with status {status}")
    }
    :too_large(status, _) => without_file(status, "it's too large")
    :truncated(status, :bad_gzip) => without_file(status, sent.describe())
    else => :unanswered(sent.describe())
  }
}

// A reply that can't be used still shows that the server is answering, unless it says it's busy.
fn without_file(status: u16, take cause: Text) -> Fetched<List<u8>> {
  if busy_statuses.has(status) { :unanswered(cause) } else { :unusable(cause) }
}

pub spec fn says_absent(sent: web.SendResult) -> Bool {
  sent is :response(response) and response.status is 404 | 410
}

pub spec fn has_file(sent: web.SendResult) -> Bool {
  sent is :response(response) and response.status == 200
}

// Whether the server sent a reply that neither broke off nor said that it's busy. What's in the
// reply doesn't matter.
spec fn is_answer(sent: web.SendResult) -> Bool {
  match sent {
    :response(web.Response { status, .. })
      | :too_large(status, _)
      | :truncated(status, :bad_gzip) => status is not 429 | 502 | 503 | 504 | 507
    :truncated(_, _) | :not_sent(_) | :invalid(_) | :lost(_) | :timed_out | :canceled(_) => false
  }
}

// If the file is malformed, `describe_at` is given it and the fault's offset, and may say where
// that is.
pub fn Server.json<T: Json + Owned>(
  self,
  path: Url,
  describe_at: pure fn([u8], Size) -> Text? = no_place,
) -> Fetched<T> {
  claim if result is :absent { last web.Client.send returned sent and says_absent(sent) }
  claim if result is :got(_) { last web.Client.send returned sent and has_file(sent) }
  claim last web.Client.send returned sent and (result is not :unanswered(_)) == is_answer(sent)

  match take @bytes(path) {
    :got(body) => :got(json.decode<T>(body) catch e {
      var cause = "it's malformed: {e}"
      offset = e.offset else find_bad_utf8(body)
      if offset is some(at) and describe_at(body, at) is some(place) { cause.add(" ({place})") }
      return :unusable(cause)
    })
    :absent => :absent
    :unusable(cause) => :unusable(cause)
    :unanswered(cause) => :unanswered(cause)
  }
}

pub fn no_place(_file: [u8], _offset: Size) -> Text? { none }

// A JSON error has no offset for this fault. A last character that's cut off doesn't count.
fn find_bad_utf8(file: [u8]) -> Size? {
  whole = file.trim_partial_char()
  var at: Size = 0
  while whole.decode_char(at) is some((_, size)) { at += size }
  if at < whole.size { at } else { none }
}

// Returns what was fetched, or fails with the reason that it wasn't.
pub fn Fetched.value(take self) -> T {
  match take self {
    :got(value) => value
    :absent => fail Unavailable { cause: "the server doesn't have it" }
    :unusable(cause) | :unanswered(cause) => fail Unavailable { cause }
  }
}

pub data Unavailable { cause: Text }

// Fetches a few items at a time, and returns the results in the items' order. Once a whole batch
// goes unanswered it asks for no more, since thousands of timeouts in a row would take hours.
pub fn each_of<X, T>(items: [X], get: concurrent fn(X) -> Fetched<T>) -> List<Fetched<T>> {
  var results = List<Fetched<T>>()
  for batch in items.chunks(batch_size) {
    fetched = tasks.map(batch, max_tasks: max_calls_at_once, get)
    is_silent = fetched.all(one => one is :unanswered(_))
    results.append(fetched)
    if is_silent { break }
  }

  while results.size < items.size {
    results.push(:unanswered("the server had stopped answering"))
  }

  results
}
