// Loads the longest journal that the limits allow into the built server. It makes 200,000 grants
// and then withdraws them, and each department's first entry has a `previous` of 0.
import ./built_server {
  client, department_count, expect_no_room, fragment_size, get, grant_count, load, post, start,
  stop, Entry,
}

fn entry(number: Int) -> Entry {
  Entry {
    number,
    previous: max(number - department_count, 0),
    action: if number <= grant_count { "grant" } else { "withdraw" },
    department: "d{number % department_count}",
    person: "p{number % grant_count}",
    permission: "chart",
  }
}

fn main() {
  api = client("olga")
  server = start()

  post(api, "/recoveries", `{"id":"r","snapshot_at":0,"essential":["chart"],"grants":[]}`, 201)
  for first in 1..=2 * grant_count by fragment_size {
    load(api, List.filled_by(fragment_size, index => entry(first + index)))
  }

  answer = get(api, "/recoveries/r/access?department=d1&person=p198001&permission=chart")
  if answer.json().at("status").text() != "withdrawn" { panic("a withdrawal is lost") }
  expect_no_room(api, entry(2 * grant_count + 1))
  stop(server)
}
