// A dance as it's written down: which pipes are open, in which breath. Times are in milliseconds.
import ./tunes { Strain }
import ./tuning { Pipe, Retuning, Tuning, Way }
import ./village { Player }

// A note has no pitch, since the breath that it's in decides that. Its times count from the start
// of that breath.
pub data Note { player: Player, pipe: Pipe, from: Int, until: Int }

// `step_ms` is the pace of the dance.
pub type Scene =
  | snoring
  | round(newcomer: Player, strain: Strain, step_ms: Size)
  | panting(step_ms: Size)
  | gasp
  | sigh

pub fn Scene.step_ms(self) -> Size? {
  match self {
    :round(_, _, step_ms) | :panting(step_ms) => step_ms
    :snoring | :gasp | :sigh => none
  }
}

// One breath out or in: the wind blows for `blow_ms`, and is then still for `still_ms`.
pub data Breath { scene: Scene, way: Way, blow_ms: Size, still_ms: Size, notes: List<Note> }

pub data Dance { tuning: Tuning, breaths: List<Breath> }

// The breaths are already written, so a retuning can't change the rounds or their times.
pub fn Dance.retune(edit self, retuning: Retuning) {
  claim @breaths == old @breaths
  claim succeeds == (old @tuning).scale.allows(retuning)
  claim if succeeds { @tuning.follows((old @tuning).scale, retuning) }

  @tuning = @tuning.scale.retuned(retuning)
}

// A retuning lasts only while they dance, since the last chord has to be the scale's own.
pub fn Dance.tuning_in(self, scene: Scene) -> Tuning {
  claim if scene.step_ms() is not none { result == @tuning }

  // What's proved of the last chord is in terms of the scale, so it needs this.
  claim if scene is :sigh { result.follows(@tuning.scale, Map()) }

  match scene {
    :round(_, _, _) | :panting(_) => @tuning
    :snoring | :gasp | :sigh => Tuning(@tuning.scale)
  }
}

pub fn Breath.length_ms(self) -> Int { @blow_ms + @still_ms }

// When the breath with this index begins.
pub fn Dance.start_ms(self, index: Size) -> Int {
  @breaths[..index].sum(breath => breath.length_ms())
}

pub fn Dance.length_ms(self) -> Int { @start_ms(@breaths.size) }
