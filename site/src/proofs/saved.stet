// The lemmas behind saving. A save's lists line up with the stages, and determine them.
part of saved

proof fn bests_line_up(stages: [Stage]) {
  require every n in 0..stages.size - 1 { stages[n].best is not none }

  spec bests = stages.filter_map(stage => stage.best)
  claim bests.size <= stages.size
  claim every n in 0..stages.size { stages[n].best == bests.get(n) }

  if stages.size > 0 { bests_line_up(stages[..stages.size - 1]) }
}

proof fn a_save_describes_one_journey(saved: Saved, one: Journey, other: Journey) {
  require saved.describes(one) and saved.describes(other)
  claim identical(one, other)

  prove every n in 0..one.stages.size { identical(one.stages[n], other.stages[n]) } by {
    stages_agree(saved, one, other, n)
  }
}

// Each body follows from the one before it and its part, and its stretch follows from those.
proof fn stages_agree(saved: Saved, one: Journey, other: Journey, n: Int) {
  require saved.describes(one) and saved.describes(other) and 0 <= n < one.stages.size
  claim identical(one.stages[n], other.stages[n])

  if n > 0 { stages_agree(saved, one, other, n - 1) }
}
