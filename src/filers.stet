// Whose return it is, by NOTES.md's rule 1. That's worked out in three steps:
// - `filing.as_filed` is set when the return is received, and never changes.
// - `filing.as_corrected()` allows for the return's own correction. Piles go by this, so that a
//   change to one return never moves another to a different pile.
// - `filing.counts_under(…)` also allows for its first original's correction. Holds go by this.
part of filing

// A return is a filing of both of these: the taxpayer with its own number, and the one with its
// first original's. Only an amendment's can differ.
pub data Filers { own: TaxpayerId, first: TaxpayerId }

pub Filers is Ordered
pub Filers is store.Row { own as "stated" }

// For each resolved return that was a corrected original, or that amended one however far back,
// that original's last correction. An amendment finds it under the case that it waited for.
pub type FinalCorrections = store.Table<CaseId, TaxpayerId>

// An amendment has the same first filer as the return that it amends.
pub fn Filers.filed_by(own: TaxpayerId, amended_first: TaxpayerId?) -> Filers {
  Filers { own, first: amended_first else own }
}

pub fn Filing.as_corrected(self) -> Filers {
  corrected = @corrected else return @as_filed
  Filers { own: corrected, first: if @amends is none { corrected } else { @as_filed.first } }
}

// This is right for an amendment once it has nothing to wait for. By then its first original is
// resolved, and can't be corrected again.
pub fn Filing.counts_under(self, final_corrections: FinalCorrections) -> Filers {
  filers = @as_corrected()
  awaited = @waits_for else return filers
  Filers { ..filers, first: final_corrections.get(awaited) else filers.first }
}

// Returns what has to be added to `final_corrections` when this return is resolved, if anything.
pub fn Filing.correction_to_pass_on(self, final_corrections: FinalCorrections) -> TaxpayerId? {
  first = @counts_under(final_corrections).first
  if first == @as_filed.first { none } else { first }
}
