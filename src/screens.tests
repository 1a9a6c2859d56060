// What the workstations believe, for the tests in which examiners race. A return is on a screen
// from the reply that puts it there until the examiner next acts.
import sim
import server/scenarios { wait }

pub shared port Screens = Workstations { show, clear, add_resolved, resolved_cases, are_safe }

pub data Shown { number: Text, amends: Int? = none }

pub type Workstations { shown: Map<Text, Shown> = Map(), resolved: List<Int> = [] }

pub fn Workstations.new() -> Workstations { Workstations {} }

fn Workstations.show(edit self, examiner: Str, take shown: Shown) { @shown[examiner] = shown }

fn Workstations.clear(edit self, examiner: Str) { @shown.swap_remove(examiner) }

fn Workstations.add_resolved(edit self, case: Int) { @resolved.push(case) }

fn Workstations.resolved_cases(self) -> List<Int> { @resolved.sorted() }

// No number is on two screens, and no amendment is on one before its original is resolved.
fn Workstations.are_safe(self) -> Bool {
  @shown.all((_, shown) => {
    @shown.count((_, other) => other.number == shown.number) == 1
      and (shown.amends is not some(original) or @resolved.has(original))
  })
}

pub fn look_at(examiner: Str, shown: Shown) {
  Screens.show(examiner, shown)
  wait(100ms * Sim.below(3))
  Screens.clear(examiner)
}
