// Rule 6, on the real main. The same steps are taken in two worlds that have different numbers, and
// the log, the backlog and the office's replies have to be the same in both.
import sim
import server/scenarios { checkpoint, close, kill, move_clock, set_disk_fault, start, wait }
import ./reasons
import ./scenes { correct_line, reconnect, reply_line, send, start_on, submission, suspend_line }
import ./scenes { with_server }

with scenarios

// In each world two numbers pass the check and two fail. They sort differently, too.
const worlds: List<List<Text>> = [
  ["046454286", "130692544", "046454287", "555000111"],
  ["999999998", "123456782", "98765432X", "100000001"],
]

type Taxpayer = Int where 0 <= it < 4
type Examiner = ann | dee
type Finish = resolve | escalate | handback

type Step =
  | submit(Taxpayer, year: Bool, is_flagged: Bool, amends: Taxpayer?)
  | next(Examiner)
  | finish(Examiner, Finish)
  | suspend(Examiner, quoting: Taxpayer)
  | reply(Taxpayer)
  | correct(Examiner, to: Taxpayer)
  | expire
  | reconnect(Examiner)
  | misplace(Taxpayer)
  | submit_on_a_bad_disk(Taxpayer)
  | crash

type Steps = List<Step> where it.size <= 12

const members: List<Text> = ["office", "ann", "dee", "sue"]

// Sends the number everywhere that it doesn't belong.
fn misplace(number: Str) -> List<Text> {
  replies = [
    send("office", "SUBMIT \{\"{number}\":1}"),
    send("office", "SUBMIT \{\"reference\":\"a\",\"number\":{number}}"),
    send("office", submission("a", number, [], amends: number)),
    send("office", "RESOLVE {number.replace("X", "0")}"),
    send("ann", "RESOLVE {number.replace("X", "0")}"),
    send("ann", "NOTES {number.replace("X", "0")}"),
    send("ann", suspend_line(number.replace("X", "0").to_int() else 0, 60, number)),
    send("ann", correct_line(number.replace("X", "0").to_int() else 0, number)),
    send("office", reply_line(number, number)),
    send("sue", "BACKLOG {number}"),
    send("sue", number),
    send("stranger", "LOGIN {number}"),
  ]

  close("stranger")
  reconnect(["sue"])
  replies
}

// Returns the replies that may not depend on the numbers, which are all but a handout's details.
fn take_step(step: Step, numbers: [Text], edit held: Map<Text, Int>) -> List<Text> {
  match step {
    :submit(taxpayer, year, is_flagged, amends) => {
      number = numbers[taxpayer]
      original: Text? = amends.map(other => "{numbers[other]}-false")
      faults: List<reasons.Reason> = if is_flagged { [:mismatched_totals] } else { [] }
      return [send("office", submission("{number}-{year}", number, faults, original))]
    }
    :next(examiner) => {
      reply = send(examiner.name, "NEXT 0")
      if reply.starts_with("OK ") and scenes.case_in(reply) is some(case) {
        held[examiner.name] = case
      }

      return [reply.cut(',').0]
    }
    :finish(examiner, how) => {
      return [send(examiner.name, "{how.name.upper_ascii()} {held.get(examiner.name) else 1}")]
    }
    :suspend(examiner, quoting) => {
      return [
        send(examiner.name, suspend_line(held.get(examiner.name) else 1, 3600, numbers[quoting])),
      ]
    }
    :reply(taxpayer) => {
      return [send("office", reply_line("{numbers[taxpayer]}-false", numbers[taxpayer]))]
    }
    :correct(examiner, to) => {
      return [send(examiner.name, correct_line(held.get(examiner.name) else 1, numbers[to]))]
    }
    :expire => {
      move_clock(1h)
      wait(1s)
    }
    :reconnect(examiner) => reconnect([examiner.name])
    :misplace(taxpayer) => return misplace(numbers[taxpayer])
    :submit_on_a_bad_disk(taxpayer) => {
      set_disk_fault(:error)
      expect send("office", submission("lost {numbers[taxpayer]}", numbers[taxpayer], []))
        == "ERR down"
      set_disk_fault(:ok)
      wait(1m)
      reconnect(["office"])

      // Until the next write, it's up to the store's timers when it recovers and logs that. The
      // two worlds are played at different times.
      return [send("office", submission("saved at {Clock.now()}", numbers[taxpayer], []))]
    }
    :crash => {
      kill()
      start([])
      reconnect(members)
    }
  }

  []
}

// Returns all that was seen in one world, which starts with an empty data folder.
fn play(steps: [Step], world: Int) -> List<Text> {
  kill()
  since = checkpoint()
  start_on("world{world}")
  reconnect(members)

  var seen = List<Text>(), held = Map<Text, Int>()
  for step in steps {
    seen.append(take_step(step, worlds[world], edit held))
    seen.push(send("sue", "BACKLOG"))
  }

  // Each line begins with its time, and the store's own lines may name its folder.
  seen + since.log_lines().map(line => (line.cut(',').1 else line).replace("world{world}", "data"))
}

fn play_in_both_worlds(steps: [Step]) -> List<Text> {
  scenes.sign_in(members)
  first = play(steps, 0)
  second = play(steps, 1)
  for at, line in first { expect second.get(at) == line }
  expect second.size == first.size
  first
}

test "the log and the backlog are the same whatever the numbers, after every kind of step" {
  steps: List<Step> = [
    :submit(0, false, true, none),
    :submit(1, false, false, none),
    :submit(2, false, false, 0),
    :submit(3, false, true, none),
    :submit(0, false, true, none),
    :next(:ann),
    :finish(:ann, :handback),
    :next(:ann),
    :finish(:ann, :escalate),
    :next(:ann),
    :next(:dee),
    :misplace(0),
    :misplace(2),
    :finish(:dee, :resolve),
    :reconnect(:ann),
    :submit_on_a_bad_disk(1),
    :crash,
    :next(:ann),
    :suspend(:ann, 0),
    :expire,
    :reply(3),
    :next(:ann),
    :correct(:ann, 2),
    :correct(:ann, 1),
  ]

  with_server(() => {
    seen = play_in_both_worlds(steps)
    for logged in [
      "flagged",
      "passed validation",
      "handed out",
      "resolved",
      "escalated",
      "handed back",
      "returned on disconnect",
      "suspended",
      "reply received",
      "expired",
      "corrected",
      "sign-in refused",
      "can't save a change",
    ] {
      expect seen.any(line => line.contains(`"msg":"` + logged))
    }
  })
}

test "the log is the same whatever the numbers, if hours pass between two disk failures" {
  hours = List.filled(4, Step.expire)
  steps = [Step.submit_on_a_bad_disk(0), :reconnect(:dee)] + hours + [:submit_on_a_bad_disk(0)]
  with_server(() => _ = play_in_both_worlds(steps))
}

test "the log and the backlog are the same whatever the numbers, after any steps" (steps: Steps) {
  with_server(() => _ = play_in_both_worlds(steps))
}
