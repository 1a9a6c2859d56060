// What an examiner is told about the return that they now hold. No other reply has a number in it.
import json
import ./filing { CaseId, Filing }
import ./tax_number { Register }

pub fn describe(case: CaseId, filing: Filing, taxpayers: Register) -> Text {
  var fields = json.object()
    .put("case", Int(case))
    .put("reference", filing.reference)
    .put("number", taxpayers.number_of(filing.filers.stated).disclose())
    .put("reasons", filing.needs.reasons.list())
  if filing.needs.is_senior { fields = fields.put("escalated", true) }
  if filing.amends is some(original) { fields = fields.put("amends", original) }
  fields.finish()
}
