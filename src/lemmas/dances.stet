// Steps in the proof that a dance keeps its rules. What's promised is claimed by `compose`.
part of dances

// The most racket in a breath of the first three villagers, who each open one pipe at a time.
const trio_racket = 300

// The invariants also speak of the pant after the last, which never comes.
spec fn beats_in_pant(number: Int) -> Int { pants.get(number) else 1 }

// The breaths so far keep the rules, and one with this pace and this many steps may come next.
spec fn can_go_on(breaths: [Breath], tune: Tune, step_ms: Int, steps: Int) -> Bool {
  has_begun = breaths.size > rules.snores
  begins_well = if has_begun { rules.starts_slow(breaths) } else { step_ms == rules.first_step_ms }
  begins_well
    and rules.never_slows(breaths)
    and every done in breaths { done.still_ms <= rules.longest_turn_ms }
    and every done in breaths { rules.carries_strain(done, tune) }
    and every done in breaths { rules.keeps_pace(done, step_ms, steps * step_ms) }
}

// After a breath that may come next, so may one that's as fast or faster, and no longer.
proof fn goes_on(done: [Breath], breath: Breath, tune: Tune, steps: Int, faster: Int, fewer: Int) {
  require breath.scene.step_ms() is some(step_ms)
    and can_go_on(done, tune, step_ms, steps)
    and breath.length_ms() == steps * step_ms
    and 0 <= faster <= step_ms
  require 0 <= fewer <= steps,
    breath.still_ms <= rules.longest_turn_ms,
    rules.carries_strain(breath, tune)
  require done.size > rules.snores
    or (done.size == rules.snores and breath.scene is :round(:piper, _, _))
  claim can_go_on(done + [breath], tune, faster, fewer)
}

// The breaths so far are the snores and this many rounds, and he's ready to dance at this pace.
spec fn has_rounds(breaths: [Breath], tune: Tune, rounds: Int, step_ms: Int) -> Bool {
  breaths.size == rules.breaths_after(rounds)
    and rules.begins_with_rounds(breaths, tune, rounds)
    and can_go_on(breaths, tune, step_ms, steps_in(tune.strains[0]))
}

// The breaths so far are the snores, this many rounds and the panting, so only the ending is left.
spec fn has_panted(breaths: [Breath], tune: Tune, rounds: Int) -> Bool {
  breaths.size > rules.breaths_after(rounds)
    and rules.begins_with_rounds(breaths, tune, rounds)
    and every at in rules.breaths_after(rounds)..breaths.size { rules.is_racing(breaths[at]) }
    and can_go_on(breaths, tune, 0, 0)
}
