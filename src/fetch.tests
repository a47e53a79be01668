fn fetch_numbers(reply: web.SendResult) -> Fetched<List<Int>> {
  var http = web.FakeHttp { replies: List.filled(max_attempts, reply) }
  with Http = edit http { Server("https://themes.example", 1s).json<List<Int>>("/a") }
}

test "a whole file is read" { expect fetch_numbers(web.reply(200, "[1]")) == :got([1]) }

test "only a 404 or a 410 shows that a file doesn't exist" {
  expect fetch_numbers(web.reply(each(404, 410))) == :absent
  expect fetch_numbers(web.reply(each(204, 206, 403, 408, 500), "[]")) is :unusable(_)
  expect fetch_numbers(web.reply(each(429, 502, 503, 504, 507), "[]")) is :unanswered(_)
  expect fetch_numbers(web.reply(200, each("", "[1", "<html>"))) is :unusable(_)
  expect fetch_numbers(:timed_out) is :unanswered(_)
}

test "a reply that can't be used is still an answer, unless it's busy or it broke off" {
  status = each<u16>(200, 302, 404, 429, 500, 502, 503, 504, 507)
  fetched = fetch_numbers(each(:truncated(status, :bad_gzip), :too_large(status, :body)))
  is_busy = status == 429 or status > 500
  expect if is_busy { fetched is :unanswered(_) } else { fetched is :unusable(_) }
  expect fetch_numbers(:truncated(200, each(:ended_early, :timed_out))) is :unanswered(_)
}

test "a call that times out is tried again" {
  var http = web.FakeHttp { replies: [:timed_out, web.reply(503), web.reply(200, "ok")] }
  with Http = edit http {
    expect Server("https://themes.example", 1s).bytes("/a") == :got(copy "ok".bytes)
  }
}

// Fetches the numbers below 100, of which only those in `answered` get an answer.
fn fetch_hundred(answered: [Int]) -> List<Fetched<Int>> {
  each_of(List.filled_by(100, n => Int(n)), n => {
    _ = tasks.sleep(1ms * (100 - n))
    if answered.has(n) { Fetched<Int>.got(n) } else { :unanswered("timed out") }
  })
}

test "results keep their order, and it gives up only after a silent batch" {
  results = fetch_hundred([31, 32, 95, 99])
  expect results[31] == :got(31) and results[99] == :got(99)

  cut_short = fetch_hundred([31, 99])
  expect cut_short.size == 100 and cut_short[63] == :unanswered("timed out")
  expect cut_short[99] == :unanswered("the server had stopped answering")
}

test "whatever error a server keeps sending, a thousand files take under two minutes" {
  status = each(400..600)
  reply = web.reply(u16(status), headers: [("retry-after", "5")])
  var http = web.FakeHttp { by_url: Map.of_pairs([("https://themes.example/a", reply)]) }
  server = Server("https://themes.example", 1s)

  start = Clock.monotonic()
  results = with Http = edit http { each_of([0; 1000], _ => server.bytes("/a")) }
  expect Clock.monotonic() - start < 2m
  expect results.size == 1000 and not results.any(one => one is :got(_))
}

test "files that are refused one by one never keep the rest from being asked for" {
  replies = List.filled(99, web.reply(each(401, 403, 404, 410, 500))) + [web.reply(200, "ok")]
  var http = web.FakeHttp { replies }
  server = Server("https://themes.example", 1s)
  results = with Http = edit http { each_of([0; 100], _ => server.bytes("/a")) }
  expect results.count(one => one is :got(_)) == 1
}
