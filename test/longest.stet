// Loads the longest journal that the limits allow into the built server. It makes 200,000 grants
// and then withdraws them, and each department's first entry has a `previous` of 0.
import exec
import io
import json { Json }
import settings
import web

const token = "token-of-olga-0123456789"
const grant_count = 200_000
const fragment_size = 2_000
const department_count = 2_000

data Entry is Json {
  number: Int,
  previous: Int,
  action: Text,
  department: Text,
  person: Text,
  permission: Text,
}

fn entry(number: Int) -> Entry {
  Entry {
    number,
    previous: max(number - department_count, 0),
    action: if number <= grant_count { "grant" } else { "withdraw" },
    department: "d{number % department_count}",
    person: "p{number % grant_count}",
    permission: "chart",
  }
}

fn start() -> exec.Child {
  program = settings.program("PROGRAM") else panic("PROGRAM isn't set")
  options = exec.Start {
    output: :pipe,
    error: :inherit,
    settings: [exec.EnvVar { name: "TOKENS", value: "tokens" }],
    overrides: exec.any_environment(),
  }

  :started(server) = exec.start(program, options) else panic("the server didn't start")
  if Exec.stream(server, :output)?.next() is none { panic("the server didn't start") }
  server
}

fn post(api: web.Client, path: Url, body: Str) -> web.Response {
  call = web.Request { method: "POST", body: :bytes("application/json", body) }
  :response(response) = api.send(path, call) else panic("no response")
  response
}

fn load(api: web.Client, entries: List<Entry>) -> web.Response {
  post(api, "/recoveries/r/fragments", json.object().put("entries", entries).finish())
}

fn main() {
  url = settings.url("URL") else panic("URL isn't set")
  io.save("tokens", "olga 1 {token}\n")
  api = web.Client { site: web.site(url), auth: web.bearer_from_secret(token, url), timeout: 60s }
  server = start()

  opening = `{"id":"r","snapshot_at":0,"essential":["chart"],"grants":[]}`
  if post(api, "/recoveries", opening).status != 201 { panic("the recovery didn't open") }
  for first in 1..=2 * grant_count by fragment_size {
    entries = List.filled_by(fragment_size, index => entry(first + index))
    if load(api, entries).status != 204 { panic("the fragment from {first} was refused") }
  }

  question: Url = "/recoveries/r/access?department=d1&person=p198001&permission=chart"
  if api.request(question, web.Request {}).json().at("status").text() != "withdrawn" {
    panic("a withdrawal is lost")
  }

  if load(api, [entry(2 * grant_count + 1)]).json().at("error").text() != "journal_too_large" {
    panic("one change too many wasn't refused")
  }

  if exec.stop(server, :term, 60s) is not :exited(0) { panic("the server didn't stop cleanly") }
}
