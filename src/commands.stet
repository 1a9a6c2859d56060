// Carries out a signed-in member's requests. Each returns only once its change is safely on disk.
import json
import server/rules
import ./desk { database }
import ./protocol { Request }
import ./rejection { Rejection }
import ./staff { Member, Rights }
import ./tax_return { TaxReturn }

// Returns the reply.
pub fn run(member: Member, request: Request) -> Text {
  if not is_allowed(member.rights, request) { fail Rejection.forbidden }
  match request {
    :submit(tax_return) => submit(tax_return)
  }
}

fn is_allowed(rights: Rights, request: Request) -> Bool {
  match request {
    :submit(_) => rights.submits
  }
}

fn submit(tax_return: TaxReturn) -> Text {
  reasons = tax_return.validate()
  case = database.change(rules.no_caller(), (desk, _) => desk.receive(tax_return.reference))
  "OK {json.object().put("case", Int(case)).put("reasons", reasons.list()).finish()}"
}
