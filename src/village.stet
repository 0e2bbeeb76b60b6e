// Who plays, and how their pipes are cut.
import ./reed { Voice }

// Each player tends a set of pipes, which is some octaves from the piper's. `detune` is in cents,
// and makes two sets beat. `side` is from -1 on the left to 1 on the right.
pub table Player | octave: Int | detune: Int | level: F64 | side: F64 | title: Str {
  piper          | 0           | 0           | 1.0        | -0.15     | "the piper"
  drone          | -1          | 0           | 0.42       | 0.1       | "the drone"
  twin           | 0           | 15          | 0.72       | 0.4       | "the piper's twin"
  reapers        | -1          | -4          | 0.5        | -0.35     | "the reapers"
  oxherd         | -2          | 3           | 0.95       | 0.0       | "the oxherd"
  children       | 1           | -9          | 0.42       | 0.75      | "the children"
  threshers      | 0           | 7           | 0.36       | -0.7      | "the threshers"
  miller         | 0           | -11         | 0.55       | -0.5      | "the miller"
  larks          | 1           | 11          | 0.26       | 0.55      | "the larks"
  snore          | -3          | 0           | 0.33       | 0.0       | "his snore"
  whistle        | 0           | 0           | 0.85       | 0.0       | "his whistle"
}

// They join the dance in this order. The other two players are reeds that he sounds by himself.
pub const villagers: [Player; 9] = [
  :piper,
  :drone,
  :twin,
  :reapers,
  :oxherd,
  :children,
  :threshers,
  :miller,
  :larks,
]

// So nobody is left out of the last chord, and no newcomer is playing already.
claim every player: Player {
  villagers.count(villager => villager == player) == if player is :snore | :whistle { 0 } else { 1 }
}

pub fn Player.voice(self) -> Voice {
  match self {
    :piper => Voice { buzz_hertz: 3400.0, throat_hertz: 1300.0 }
    :drone => Voice { buzz_hertz: 2600.0, throat_hertz: 850.0, throat: 1.4, hollow: 0.4 }
    :twin => Voice { buzz_hertz: 3000.0, throat_hertz: 1650.0 }
    :reapers => Voice { buzz_hertz: 2400.0, throat_hertz: 1000.0, hiss: 0.06 }
    :oxherd => Voice { buzz_hertz: 1100.0, throat_hertz: 420.0, throat: 1.3 }
    :children => Voice { buzz_hertz: 2200.0, throat_hertz: 2400.0, throat: 0.4, hollow: 0.8 }
    :threshers => Voice { buzz_hertz: 3600.0, throat_hertz: 2900.0, hiss: 0.6 }
    :miller => Voice { buzz_hertz: 2300.0, throat_hertz: 1500.0, throat: 0.6, hollow: 1.0 }
    :larks => Voice { buzz_hertz: 1800.0, throat_hertz: 3100.0, throat: 0.3, hiss: 0.08 }

    // The snore's tongue is so slack that you can hear each flap.
    :snore => Voice {
      buzz_hertz: 1500.0,
      throat_hertz: 380.0,
      throat: 3.0,
      hiss: 0.9,
      flutter: 0.12,
    }
    :whistle => Voice { buzz_hertz: 700.0, throat_hertz: 1500.0, hiss: 0.8, hollow: 0.7 }
  }
}
