// Takes the built server through the largest recovery that its limits allow, with every name at
// its longest. On the way it kills the server, and revokes a token while it runs.
import exec
import io
import json { Json }
import tasks
import web
import ./built_server {
  client, department_count, expect_no_room, fragment_size, get, grant_count, load, post, start,
  stop, Entry,
}

data Grant is Json { department: Text, person: Text, permission: Text }

fn name(prefix: Str, index: Int) -> Text { "{prefix}{index}".pad_end(64, '_') }

// The first person has a grant in every department.
fn grant(index: Int) -> Grant {
  Grant {
    department: name("d", index % department_count),
    person: name("p", if index < department_count { 0 } else { index }),
    permission: name("m", index % 7),
  }
}

// Withdraws one grant. The entry before it is lost, and was the same department's.
fn withdrawal(index: Int) -> Entry {
  Grant { department, person, permission } = grant(index)
  Entry {
    number: 2 * index + 2,
    previous: 2 * index + 1,
    action: "withdraw",
    department,
    person,
    permission,
  }
}

// A grant that this person only gets in an emergency.
fn cover(person: Int) -> json.Writer {
  json.object()
    .put("department", name("d", 0))
    .put("person", name("p", person))
    .put("permission", "order")
}

fn count(api: web.Client, path: Url, field: Str) -> Int {
  get(api, path).json().at(field).items().count()
}

fn main() {
  api = client("olga")
  var server = start()

  grants = List.filled_by(grant_count, index => grant(index))
  essential = List.filled_by(1_000, index => name("e", index))
  opening = json.object().put("id", "r").put("snapshot_at", 0).put("essential", essential)
  post(api, "/recoveries", opening.put("grants", grants).finish(), 201)
  for first in 0..grant_count by fragment_size {
    entries = List.filled_by(fragment_size, index => withdrawal(first + index))
    load(api, entries)
  }

  expect_no_room(api, withdrawal(grant_count))

  // Each department is in doubt for every gap. Confirming them all leaves room to load a fragment
  // that touches them all.
  supervisor = client("sam")
  reviewed = json.object().put("revision", grant_count / fragment_size).finish()
  for index in 0..department_count {
    post(supervisor, "/recoveries/r/departments/{name("d", index)}/confirm", reviewed, 204)
  }

  repeated = List.filled_by(fragment_size, index => withdrawal(index))
  load(api, repeated)

  _ = exec.stop(server, :kill, 0s)
  server = start()
  if count(api, "/recoveries/r", "missing") != grant_count + 1 { panic("a gap is lost") }
  if count(api, "/recoveries/r/departments", "departments") != 200 { panic("the page isn't full") }
  if count(api, "/recoveries/r/departments/{name("d", 0)}", "grants") != 100 {
    panic("a grant is lost")
  }

  if count(api, "/recoveries/r/departments/{name("d", 0)}", "lost") != 100 {
    panic("a lost change isn't listed")
  }

  // Everyone has a withdrawal beside a gap, but only the first person is given anything more.
  given = cover(0).put("reason", "a shift")
  post(supervisor, "/recoveries/r/emergency/grant", given.finish(), 204)
  if count(api, "/recoveries/r/people", "people") != 1 { panic("the wrong people are flagged") }
  started = Clock.monotonic()
  for (action, status) in [("bar", 200), ("lift", 204), ("bar", 200)] {
    post(supervisor, "/recoveries/r/people/{name("p", 0)}/{action}", `{"reason":"why"}`, status)
  }

  if count(api, "/recoveries/r/people/{name("p", 0)}", "grants") != department_count + 1 {
    panic("a person's grant is lost")
  }

  // Together these take about a tenth of that.
  if Clock.monotonic() - started > 2s { panic("a person's routes are slow") }

  post(api, "/recoveries/r/fragments", `{"entries":[],"journal_end":40000000}`, 204)
  correction =
    json.object().put("wrong", 40_000_000).put("right", 2 * grant_count).put("reason", "a typo")
  post(api, "/recoveries/r/correct", correction.finish(), 204)
  if count(api, "/recoveries/r", "missing") != grant_count { panic("the wrong gaps are left") }

  // Two more leavers have kept emergency grants, and one of those is cancelled.
  for index in [grant_count - 2, grant_count - 1] {
    post(
      supervisor,
      "/recoveries/r/emergency/grant",
      cover(index).put("reason", "a shift").finish(),
      204,
    )
    post(supervisor, "/recoveries/r/emergency/keep", cover(index).finish(), 204)
  }

  cancelled = cover(grant_count - 1).put("reason", "it's over")
  post(supervisor, "/recoveries/r/emergency/cancel", cancelled.finish(), 204)
  if count(api, "/recoveries/r/people", "people") != 2 { panic("the wrong leavers are flagged") }

  // The main site comes back with every grant that was withdrawn. Each is a conflict, and so is the
  // one that's still kept.
  main_directory = json.object().put("directory_at", 2 * grant_count).put("grants", grants)
  post(api, "/recoveries/r/return", main_directory.finish(), 204)
  if count(api, "/recoveries/r/merge", "conflicts") != grant_count + 1 {
    panic("a conflict is lost")
  }

  io.save("tokens", "omar 1 token-of-omar-0123456789\n")
  var seconds = 0
  while api.send("/recoveries/r/departments", web.Request {}).status() != 401 {
    if seconds == 60 { panic("a revoked token still works") }
    _ = tasks.sleep(1s)
    seconds += 1
  }

  stop(server)
}
