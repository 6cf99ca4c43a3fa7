// Why an article can fail a reader. `label` is short enough for a badge or a column, and `meaning`
// is what a reader is offered.
pub table Reason | label: Str       | meaning: Str {
  outdated       | "Outdated"       | "It doesn't match what I see now."
  unclear        | "Unclear"        | "I couldn't tell what it meant."
  missing_step   | "Missing a step" | "It skips something that I had to do."
  did_not_work   | "Didn't work"    | "I followed it, and still have the problem."
  off_topic      | "Off topic"      | "It isn't about what its title says."
}
