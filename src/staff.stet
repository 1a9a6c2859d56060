// Who may sign in, and what each of them may do. Both are read once, at startup.
import json { Json }
import net
import settings
import server/auth_throttle
import server/config
import ./clearance { Clearance }
import ./reasons { Reason, Reasons }
import ./rejection { Rejection }

// A shorter token could be guessed, since local and private addresses may try any number of them.
const min_token_size = 16

// An entry in the staff file. Whatever it leaves out is forbidden.
pub data Rights is Json {
  submits: Bool = false,
  examines: List<Reason> = [],
  senior: Bool = false,
  supervises: Bool = false,
}

pub fn Rights.is_examiner(self) -> Bool { not @examines.is_empty() }

pub fn Rights.clearance(self) -> Clearance {
  claim result.is_senior == @senior
  claim result.reasons.bad_number == @examines.has(:bad_number)
  claim result.reasons.mismatched_totals == @examines.has(:mismatched_totals)
  claim result.reasons.missing_schedule == @examines.has(:missing_schedule)

  Clearance { reasons: Reasons.of(@examines), is_senior: @senior }
}

pub data Member { name: Text, rights: Rights }

pub type Staff {
  tokens: config.Tokens,
  rights: Map<Text, Rights>,
  pub readonly examiner_count: Size,
}

pub fn Staff.load(file: Path) -> Staff {
  tokens = config.tokens_from_env("TOKENS")
  rights = settings.json_file<Map<Text, Rights>>(file)

  // An unknown name may be a token, so it isn't quoted.
  if not tokens.names().all(name => rights.has(name)) {
    fail config.invalid("TOKENS", "a name in it isn't in the staff file. Each pair is name:token")
  }

  Staff { tokens, rights, examiner_count: rights.count((_, each) => each.is_examiner()) }
}

pub fn Staff.sign_in(self, socket: net.Conn, token: Str) -> Member {
  claim if succeeds { token.size >= 16 }

  // A short token is checked against none, so that it counts toward the limit on wrong ones.
  outcome = if token.size < min_token_size {
    auth_throttle.verify_token_text(socket, token, config.empty_tokens())
  } else {
    auth_throttle.verify_token_text(socket, token, @tokens)
  }

  match outcome {
    :valid(name) => Member { name, rights: @rights.get(name) else panic("load checked each name") }
    :invalid => fail Rejection.denied
    :try_later => fail Rejection.busy
  }
}
