// Helpers for the tests that run the real main on a simulated network, disk and clock.
import server/scenarios { write_bytes }
import ./main

const staff_file = `
  {
    "office": {"submits": true},
    "sue": {}
  }
  `

pub fn token_of(name: Str) -> Text { "token-for-the-tests-{name}" }

pub fn with_server(scene: fn()) {
  tokens = ["office", "sue"].map(name => "{name}:{token_of(name)}").join(",")
  scenarios.run(
    main.main,
    settings: ["--listen", "127.0.0.1:8090", "--staff", "staff.json", "TOKENS={tokens}"],
    files: [("staff.json", staff_file)],
    scene,
  )
}

// Sends a line on the named connection, which stays open. Returns the reply, which is empty if
// there wasn't one.
pub fn send(connection: Str, line: Str) -> Text {
  write_bytes(connection, "{line}\n", 2s).bytes().utf8_lossy().trim_end()
}

// Opens a connection for each member, which has their name.
pub fn sign_in(names: [Str]) {
  for name in names { expect send(name, "LOGIN {token_of(name)}") == "OK" }
}

pub fn reconnect(names: [Str]) {
  for name in names { scenarios.close(name) }
  sign_in(names)
}
