// Steps toward the promises at the end of air.stet. Those are about the pipes that are open in a
// breath. These go from the open pipes to the crowd that he feels, and from that crowd to the air.
part of air

// However his chest lags, it never feels the smaller crowd as the greater.
proof fn more_pipes_are_felt(few: [Note], many: [Note], elapsed: Int) {
  require every at in 0..elapsed { open_at(few, at) <= open_at(many, at) }
  claim felt(few, elapsed) <= felt(many, elapsed)

  if elapsed > 0 { more_pipes_are_felt(few, many, elapsed - 1) }
}

proof fn a_bigger_crowd_never_helps(few: Air, many: Air, note: Note) {
  require few.wind == many.wind, few.calm == many.calm, few.crowd <= many.crowd
  claim many.pressure() <= few.pressure()
  claim many.bend_cents(note) <= few.bend_cents(note)
}

// Of eight open pipes, he feels at least four after 40 ms, six after 80, and seven after 120.
proof fn eight_pipes_are_felt(notes: [Note], from: Int, held: Int) {
  require from >= 0, 0 <= held <= 120
  require every at in from..from + held { open_at(notes, at) >= 8 }
  claim felt(notes, from + held) >= min(100 * held, min(2000 + 50 * held, 4000 + 25 * held))

  if held > 0 { eight_pipes_are_felt(notes, from, held - 1) }
}

// This is why it's enough that he feels seven.
proof fn a_crowd_of_seven_sags(air: Air, note: Note) {
  claim if air.crowd >= 7000 and air.calm == 0 { air.bend_cents(note) <= note.player.detune - 30 }
}
