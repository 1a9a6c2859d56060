// Helpers for the tests that run the real main on a simulated network, disk and clock.
import json
import server/scenarios { write_bytes }
import ./main
import ./reasons { Reason }

// These all pass the check.
pub const taxpayers: List<Text> = ["046454286", "130692544", "999999998", "123456782"]

const staff_file = `
  {
    "office": {"submits": true},
    "ann": {"examines": ["bad_number", "mismatched_totals", "missing_schedule"]},
    "bo": {"examines": ["bad_number", "mismatched_totals", "missing_schedule"]},
    "cy": {"examines": ["mismatched_totals"]},
    "dee": {"examines": ["mismatched_totals"], "senior": true},
    "eli": {"examines": ["missing_schedule"]},
    "fay": {"examines": ["bad_number", "mismatched_totals", "missing_schedule"], "senior": true},
    "gil": {"examines": ["bad_number"]},
    "sue": {"supervises": true}
  }
  `

pub fn token_of(name: Str) -> Text { "token-for-the-tests-{name}" }

pub const server_arguments = "--listen 127.0.0.1:8090 --staff staff.json"

fn arguments_and(more: [Text]) -> List<Text> {
  server_arguments.words().map(word => "{word}") + more
}

pub fn with_staff(tokens: Str, staff: Str, autostart: Bool, scene: fn()) {
  settings = arguments_and(["TOKENS={tokens}"])
  scenarios.run(main.main, autostart, settings, files: [("staff.json", staff)], scene)
}

pub fn with_server(scene: fn()) {
  names = ["office", "ann", "bo", "cy", "dee", "eli", "fay", "gil", "sue"]
  tokens = names.map(name => "{name}:{token_of(name)}").join(",")
  with_staff(tokens, staff_file, autostart: true, scene)
}

// Starts the server again, on another data folder.
pub fn start_on(folder: Str) { scenarios.start(arguments_and(["--data", folder])) }

// Sends a line on the named connection, which stays open. Returns the reply, which is empty if
// none came in time.
pub fn send(connection: Str, line: Str, patience: Duration = 2s) -> Text {
  text_of(write_bytes(connection, "{line}\n", patience))
}

// Returns what has arrived, or does in the next moment.
pub fn receive(connection: Str, patience: Duration = 50ms) -> Text {
  text_of(write_bytes(connection, "", patience))
}

pub fn text_of(arrived: scenarios.Reply) -> Text { arrived.bytes().utf8_lossy().trim_end() }

// Opens a connection for each member, which has their name.
pub fn sign_in(names: [Str]) {
  for name in names { expect send(name, "LOGIN {token_of(name)}") == "OK" }
}

pub fn reconnect(names: [Str]) {
  for name in names { scenarios.close(name) }
  sign_in(names)
}

// Returns a SUBMIT line. It's `number` that decides whether the return is flagged as :bad_number.
pub fn submission(reference: Str, number: Str, faults: [Reason], amends: Str? = none) -> Text {
  required: List<Text> = if faults.has(:missing_schedule) { ["C"] } else { [] }
  lines: List<Int> = [1, 2]
  var fields = json.object()
    .put("reference", reference)
    .put("number", number)
    .put("total", if faults.has(:mismatched_totals) { 4 } else { 3 })
    .put("lines", lines)
    .put("required", required)
  if amends is some(original) { fields = fields.put("amends", original) }
  "SUBMIT {fields.finish()}"
}

pub fn submit(reference: Str, number: Str, faults: [Reason], amends: Str? = none) {
  expect send("office", submission(reference, number, faults, amends)).starts_with("OK ")
}

pub fn suspend_line(case: Int, seconds: Int, note: Str) -> Text {
  "SUSPEND {json.object().put("case", case).put("seconds", seconds).put("note", note).finish()}"
}

pub fn suspend(examiner: Str, case: Int, seconds: Int, note: Str) {
  expect send(examiner, suspend_line(case, seconds, note)) == "OK"
}

pub fn reply_line(reference: Str, note: Str) -> Text {
  "REPLY {json.object().put("reference", reference).put("note", note).finish()}"
}

pub fn reply(reference: Str, note: Str) {
  expect send("office", reply_line(reference, note)) == "OK"
}

pub fn correct_line(case: Int, number: Str) -> Text {
  "CORRECT {json.object().put("case", case).put("number", number).finish()}"
}

pub fn correct(examiner: Str, case: Int, number: Str) {
  expect send(examiner, correct_line(case, number)) == "OK"
}

// Returns the notes in a handout or a reply to NOTES, each as "kind by text".
pub fn notes_in(shown: Str) -> List<Text> fails json.Error {
  fields = json.parse(shown.strip_prefix("OK ") else panic("the reply is {shown}"))
  notes = fields.root().get("notes") else return []
  notes.items().map(note => {
    "{note.at("kind").text()} {note.at("by").text()} {note.at("text").text()}"
  })
}

// Returns the case in a reply to NEXT.
pub fn case_in(reply: Str) -> Int? fails json.Error {
  if reply == "NONE" { return none }
  json.parse(reply.strip_prefix("OK ") else panic("the reply is {reply}")).at("case").int()
}

// Asks for a return, without waiting for one.
pub fn next_case(examiner: Str) -> Int? { case_in(send(examiner, "NEXT 0")) }

// Case 1 has the reference "A", and Ann holds it.
pub fn with_a_held(number: Str, faults: [Reason], scene: fn()) {
  with_server(() => {
    sign_in(["office", "ann", "bo", "dee", "fay", "sue"])
    submit("A", number, faults)
    expect next_case("ann") == 1
    scene()
  })
}

pub fn start_waiting(examiners: [Str]) {
  for examiner in examiners { expect send(examiner, "NEXT") == "" }
}

// Returns the case that a waiting examiner has been handed, or none if they're still waiting.
pub fn handed_to(examiner: Str) -> Int? {
  reply = receive(examiner)
  expect reply != "NONE"
  if reply == "" { none } else { case_in(reply) }
}

// Returns the log's lines that are about a case, each as "case event by".
pub fn events_in(log_lines: [Text]) -> List<Text> fails json.Error {
  log_lines.filter(line => line.contains(`"case":`)).map(line => {
    event = json.parse(line)
    "{event.at("case").int()} {event.at("msg").text()} {event.at("by").opt_text() else ""}".trim_end()
  })
}
