import ./rows { Step }

fn players_in(breath: Breath) -> Set<Player> { Set.of(breath.notes.map(note => note.player)) }

test "the piper plays the row, out and then in, in every round" (row: Row) {
  typed = row.filter(step => step is :open(_))
  for at, breath in compose(row, :barley).breaths {
    expect breath.way == if at % 2 == 0 { Way.outward } else { Way.inward }
    played = breath.notes.filter(note => note.player == :piper)
    expect played.size > 0 and played.size % typed.size == 0
    for number, note in played { expect Step.open(note.pipe) == typed[number % typed.size] }
  }
}

test "each round keeps its players, and opens more pipes than the last" (row: Row) {
  breaths = compose(row, :barley).breaths
  for at in 2..breaths.size {
    before = players_in(breaths[at - 2])
    now = players_in(breaths[at])
    expect now.has_all(before) and now.size == before.size + 1
    expect breaths[at].notes.size > breaths[at - 2].notes.size
  }
}
