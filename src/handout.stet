// What an examiner is told about the return that they now hold. No other reply has a number or
// a note in it.
import json
import time
import ./filing { CaseId, Filing }
import ./note { Note }
import ./tax_number { Register }

pub fn describe(case: CaseId, filing: Filing, taxpayers: Register) -> Text {
  var fields = json.object()
    .put("case", Int(case))
    .put("reference", filing.reference)
    .put("number", taxpayers.number_of(filing.as_filed.own).disclose())
  if filing.corrected is some(taxpayer) {
    fields = fields.put("corrected", taxpayers.number_of(taxpayer).disclose())
  }

  fields = fields.put("reasons", filing.needs.reasons.list())
  if filing.needs.is_senior { fields = fields.put("escalated", true) }
  if filing.amends is some(original) { fields = fields.put("amends", original) }
  fields.finish()
}

pub fn describe_note(shown: Note) -> Text {
  json.object()
    .put("kind", shown.kind.name)
    .put("by", shown.by)
    .put("at", time.format_ms(shown.at))
    .put("text", shown.text.disclose())
    .finish()
}
