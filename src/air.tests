import ./score { Scene }
import ./sketches { breath_of }

fn with_pipes(pipes: Int) -> Air { Air { wind: full, crowd: pipes * full } }

expect with_pipes(1).pressure() == full
expect with_pipes(25).pressure() == full / 2
expect with_pipes(3).sag_cents() == 0
expect with_pipes(8).sag_cents() == 40

test "the air sags under a chord, and recovers after it" {
  notes = List.filled(8, Note { player: :reapers, pipe: 1, from: 100, until: 400 })
  airs = of(breath_of(notes, 800))
  expect airs[99].sag_cents() == 0
  expect airs[399].sag_cents() == 40
  expect airs[500].sag_cents() == 0
}

test "a fourth pipe is the first to sag" {
  pipes = each(1..=6)
  notes = List.filled(pipes, Note { player: :reapers, pipe: 1, from: 0, until: 200 })
  expect (of(breath_of(notes, 200))[120].sag_cents() > 0) == (pipes >= 4)
}

test "the wind begins and ends with nothing, so no note clicks" {
  scene: Scene = each(:snoring, :panting(100), :gasp, :sigh)
  airs = of(Breath { ..breath_of([], each(100, 9000)), scene })
  expect airs[0].wind == 0 and airs[airs.size - 1].wind == 0
  expect airs[airs.size / 2].wind > full / 2
}

test "he blows harder as the dance races" {
  slow = of(Breath { ..breath_of([], 1000), scene: :round(:piper, 0, 270) })
  fast = of(Breath { ..breath_of([], 1000), scene: :round(:larks, 0, 120) })
  expect fast[500].wind > slow[500].wind + 200
}
