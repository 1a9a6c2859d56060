// What an examiner is told about the return that they now hold. No other reply has a number or
// a note in it.
import json
import time
import ./filing { CaseId, Filing }
import ./note { Note }
import ./tax_number { Register }

// A reply of "OK" and a JSON object, which can be sent in pieces as it's written.
pub type Writer { out: json.Encoder, is_first_piece: Bool = true }

pub fn Writer.new() -> Writer {
  var out = json.Encoder()
  out.open_object()
  Writer { out }
}

pub fn Writer.add_return(edit self, case: CaseId, filing: Filing, taxpayers: Register) {
  @add_field("case", Int(case))
  @add_text("reference", filing.reference)
  @add_text("number", taxpayers.number_of(filing.as_filed.own).disclose())
  if filing.corrected is some(taxpayer) {
    @add_text("corrected", taxpayers.number_of(taxpayer).disclose())
  }

  @add_field("reasons", filing.needs.reasons.list())
  if filing.needs.is_senior { @add_field("escalated", true) }
  if filing.amends is some(original) { @add_text("amends", original) }
}

pub fn Writer.open_notes(edit self) {
  @out.add_name("notes")
  @out.open_list()
}

pub fn Writer.add_note(edit self, shown: Note) {
  @out.open_object()
  @add_text("kind", shown.kind.name)
  @add_text("by", shown.by)
  @add_text("at", time.format_ms(shown.at))
  @add_text("text", shown.text.disclose())
  @out.close_object()
}

pub fn Writer.close_notes(edit self) { @out.close_list() }

fn Writer.add_text(edit self, name: Str, text: Str) {
  @out.add_name(name)
  @out.add_text(text)
}

fn Writer.add_field<T: json.Json>(edit self, name: Str, value: T) {
  @out.add_name(name)
  @out.add_value(value, json.encode_to<T>)
}

// Returns what has been written since the last piece.
pub fn Writer.take_piece(edit self) -> Text {
  written = @out.take_written()
  if replace(edit @is_first_piece, false) { "OK {written}" } else { written }
}

// Returns the last piece.
pub fn Writer.finish(take self) -> Text {
  @out.close_object()
  @take_piece()
}
