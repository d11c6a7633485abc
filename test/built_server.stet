// What the scripts in this folder share, to run the built server and call it.
import exec
import io
import json { Json }
import settings
import web

// These are README.md's limits.
pub const grant_count = 200_000
pub const fragment_size = 2_000
pub const department_count = 2_000

pub data Entry is Json {
  number: Int,
  previous: Int,
  action: Text,
  department: Text,
  person: Text,
  permission: Text,
}

fn token(name: Str) -> Text { "token-of-{name}-0123456789" }

// Starts the server, with Olga as its operator and Sam as its supervisor.
pub fn start() -> exec.Child {
  io.save("tokens", "olga 1 {token("olga")}\nsam 2 {token("sam")}\n")
  program = settings.program("PROGRAM") else panic("PROGRAM isn't set")
  options = exec.Start {
    output: :pipe,
    error: :inherit,
    settings: [exec.EnvVar { name: "TOKENS", value: "tokens" }],
    overrides: exec.any_environment(),
  }

  :started(server) = exec.start(program, options) else panic("the server didn't start")
  if Exec.stream(server, :output)?.next() is none { panic("the server didn't start") }
  server
}

pub fn stop(take server: exec.Child) {
  if exec.stop(server, :term, 60s) is not :exited(0) { panic("the server didn't stop cleanly") }
}

pub fn client(name: Str) -> web.Client {
  url = settings.url("URL") else panic("URL isn't set")
  web.Client { site: web.site(url), auth: web.bearer_from_secret(token(name), url), timeout: 60s }
}

fn send(api: web.Client, path: Url, call: web.Request, status: Int) -> web.Response {
  :response(response) = api.send(path, call) else panic("no response")
  if response.status != status { panic("expected {status}, and got {response.status}") }
  response
}

pub fn get(api: web.Client, path: Url) -> web.Response {
  send(api, path, web.Request { max_body: 256 << 20 }, 200)
}

fn posting(body: Str) -> web.Request {
  web.Request { method: "POST", body: :bytes("application/json", body) }
}

pub fn post(api: web.Client, path: Url, body: Str, status: Int) {
  _ = send(api, path, posting(body), status)
}

fn fragment(entries: List<Entry>) -> Text { json.object().put("entries", entries).finish() }

pub fn load(api: web.Client, entries: List<Entry>) {
  post(api, "/recoveries/r/fragments", fragment(entries), 204)
}

pub fn expect_no_room(api: web.Client, entry: Entry) {
  refusal = send(api, "/recoveries/r/fragments", posting(fragment([entry])), 409)
  if refusal.json().at("error").text() != "journal_too_large" { panic("it's the wrong refusal") }
}
