// Finds the steps that --settle names.
import ./plan { Plan }

pub type BadName = empty | unlisted(Text)

// The names are separated by commas. A step that's named twice keeps its first place.
pub fn steps(plan: Plan, names: Str) -> List<Int> {
  var found = Set<Int>()
  for name in names.split(',') {
    if name.is_empty() { fail BadName.empty }
    fitting = steps_named(plan, name)
    if fitting.is_empty() { fail BadName.unlisted(name) }
    found.extend(fitting)
  }

  found.keys()
}

// Returns them in the listing's order.
fn steps_named(plan: Plan, name: Str) -> List<Int> {
  if name == "finished" { return [plan.steps.size - 1] }
  if name.cut('.') is (_, some(label)) {
    // Every call of a sequence reports alike. A branch is found by one of its two outcomes.
    event = (plan.events.get(name) else plan.events.get("{name} true")) else return []
    return plan.flow.nodes
      .filter(node => node.event == event and plan.steps[node.step].label == label)
      .map(node => node.step)
  }

  for at in 1..plan.steps.size {
    if name.ends_with(plan.steps[at].label) and plan.name(at) == name { return [at] }
  }

  []
}
