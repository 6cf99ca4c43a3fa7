// Versions 2 and 4 are meant to cure "outdated", and version 3 ticks nothing.
const history: List<Rewrite> = [
  Rewrite { number: 1, cures: [] },
  Rewrite { number: 2, cures: [:outdated] },
  Rewrite { number: 3, cures: [] },
  Rewrite { number: 4, cures: [:outdated, :missing_step] },
]

fn about(version: Int, reason: Reason) -> Complaint {
  Complaint { reason, version, given_during: version }
}

test "a complaint is set aside by the first later rewrite that ticks its reason" {
  expect set_aside_by(about(1, :outdated), history) == 2
  expect set_aside_by(about(each(2, 3), :outdated), history) == 4
  expect set_aside_by(about(1, :missing_step), history) == 4
}

test "the other complaints stand" {
  expect is_standing(about(each(1..=4), :unclear), history)
  expect is_standing(about(4, :outdated), history)
  expect is_standing(about(1, :outdated), [])
}

test "a complaint counts against the latest cure that its reader had" {
  expect failed_cure(about(1, :outdated), history) is none
  expect failed_cure(about(each(2, 3), :outdated), history) == 2
  expect failed_cure(about(4, :outdated), history) == 4
  expect failed_cure(about(4, :unclear), history) is none
}

test "a flag stays up until its reason is ticked again" {
  expect raises_flag(about(2, :outdated), history[..each(2, 3)])
  expect not raises_flag(about(2, :outdated), history)
}

test "a late complaint stands until the next cure, and is never a failed cure" {
  late = Complaint { reason: :outdated, version: 1, given_during: 2 }
  expect is_standing(late, history[..3]) and set_aside_by(late, history) == 4
  expect failed_cure(late, history) is none
  expect failed_cure(Complaint { reason: :outdated, version: 2, given_during: 3 }, history) is none
}
