// What an examiner is told about the return that they now hold. No other reply has a number in it.
import json
import ./filing { CaseId, Filing }
import ./tax_number { Register }

pub fn describe(case: CaseId, filing: Filing, taxpayers: Register) -> Text {
  json.object()
    .put("case", Int(case))
    .put("reference", filing.reference)
    .put("number", taxpayers.number_of(filing.taxpayer).disclose())
    .put("reasons", filing.needs.reasons.list())
    .finish()
}
