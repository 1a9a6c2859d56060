// What the desk knows about one return.
import ./clearance { Clearance }
import ./tax_number { TaxpayerId }

const max_reference_size = 64

// The office's own name for a return.
pub type Reference = Text where 1 <= it.size <= max_reference_size

// The desk numbers returns from 1 as it receives them, so a lower case number is an older return.
pub type CaseId = distinct Int

pub data Filing { reference: Reference, taxpayer: TaxpayerId, needs: Clearance }

pub fn Filing.is_flagged(self) -> Bool { not @needs.reasons.is_empty() }
