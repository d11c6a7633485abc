// Helpers for tests that run the real server on a simulated network, disk and clock.
import server/scenarios { TestClient, as_user }
import ./main

const tokens = """
  door 0 token-of-door-0123456789
  olga 1 token-of-olga-0123456789
  sam 2 token-of-sam-0123456789

  """

pub fn with_server(scene: fn()) {
  scenarios.run(main.main, settings: ["TOKENS=tokens"], files: [("tokens", tokens)], scene)
}

fn client(name: Str) -> TestClient {
  as_user(name).with_header("authorization", "Bearer token-of-{name}-0123456789")
}

pub fn reader() -> TestClient { client("door") }
pub fn operator() -> TestClient { client("olga") }
pub fn supervisor() -> TestClient { client("sam") }
