// Why a request was rejected. The client gets "ERR" and the case's name, and nothing has changed.
pub type Rejection =
  | denied         // The first line wasn't a LOGIN with a valid token.
  | busy           // This address has sent too many wrong tokens.
  | forbidden      // The staff file doesn't let this member do that.
  | unknown        // There's no such command.
  | bad            // An argument is missing, malformed or out of range, or fails its check.
  | duplicate      // A return with that reference has been received already.
  | no_original    // The return that this one amends hasn't been received.
  | holding        // This connection already holds a return.
  | not_held       // This connection doesn't hold that case.
  | escalated      // The return has been escalated already, and there's nobody above a senior.
  | no_return      // No return with that reference has been received.
  | settled        // The return was clean, or has been resolved.
  | unread         // The return has a reply that this connection hasn't been shown.
  | not_flagged    // The return wasn't flagged for its number, so that can't be corrected.
  | taxpayer_held  // Another connection holds a return that counts under the corrected number.
