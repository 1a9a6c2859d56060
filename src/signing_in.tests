// Tokens that are short or wrongly set, tested on the real main.
import server/scenarios { checkpoint, run_command, start, start_command, write_bytes }
import ./scenes { send, server_arguments, with_staff }

with scenarios

// The server isn't running when the scene begins.
fn with_tokens(tokens: Str, staff_file: Str, scene: fn()) {
  with_staff(tokens, staff_file, autostart: false, scene)
}

test "a token of 15 bytes gets a warning and signs nobody in, and one of 16 works" {
  with_tokens("a:0123456789abcde,b:0123456789abcdef", `{"a": {}, "b": {}}`, () => {
    since = checkpoint()
    start([])
    refusal = write_bytes("a", "LOGIN 0123456789abcde\n", 1s)
    expect refusal.bytes() == "ERR denied\n" and refusal.is_closed()
    expect send("b", "LOGIN 0123456789abcdef") == "OK"
    expect since.was_logged("a token under 16 bytes")
    expect since.places_reached("0123456789abcde") == []
  })
}

test "a token in TOKENS works just when it has 16 bytes, however many characters that is" {
  token = each("k", "é").repeat(each(1..18))
  with_tokens("a:{token}", `{"a": {}}`, () => {
    start([])
    expect send("a", "LOGIN {token}") == if token.size < 16 { "ERR denied" } else { "OK" }
  })
}

// Returns all that the server wrote.
fn refusal_to_start() -> Text {
  run = run_command(server_arguments)
  expect run.exit_code == 2 and run.stdout == ""
  run.stderr
}

test "a pair that's the wrong way round stops the server, and its token isn't quoted" {
  with_tokens("0123456789abcdef0:supervisor-on-nights", `{"supervisor-on-nights": {}}`, () => {
    refusal = refusal_to_start()
    expect not refusal.contains("0123456789abcdef0")
    for words in ["TOKENS", "isn't in the staff file", "name:token"] {
      expect refusal.contains(words)
    }
  })
}

const secret = "0123456789abcdef0"

table Word | written: Str {
  member   | "a"
  stranger | "eve"
  token    | secret
  blank    | ""
}

type Pairs = List<(Word, Word)> where it.size <= 3

test "wherever a token is put in TOKENS, the server never writes it" (pairs: Pairs, is_json: Bool) {
  tokens = if is_json {
    "\{{pairs.map(((a, b)) => "\"{a.written}\":\"{b.written}\"").join(",")}}"
  } else {
    pairs.map(((a, b)) => "{a.written}:{b.written}").join(",")
  }

  with_tokens(tokens, `{"a": {}}`, () => {
    server = start_command(server_arguments)
    if server.wait_for_exit(1s) is none {
      _ = send("a", "LOGIN {secret}\nLOGIN {secret}")
      server.signal(:term)
      expect server.wait_for_exit(10s) == 0
    }

    expect not (server.stdout() + server.stderr()).contains(secret)
  })
}
