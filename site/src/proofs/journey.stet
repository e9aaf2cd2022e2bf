// The lemma behind listing a journey's choices.
part of journey

proof fn parts_line_up(stages: [Stage]) {
  require stages.size > 0
  require every n in 0..stages.size { (stages[n].woke is none) == (n == 0) }

  spec parts = stages.filter_map(stage => stage.woke)
  claim parts.size == stages.size - 1
  claim every n in 0..parts.size { stages[n + 1].woke == parts[n] }

  if stages.size > 1 { parts_line_up(stages[..stages.size - 1]) }
}
