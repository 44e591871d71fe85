// The settings for every sound but the pan's ring. The columns are those of a Sound.
import ./voice { Sound, Timbre }

pub table Patch | timbre: Timbre   | volume: F64 | attack: F64 | decay: F64 | bend: F64 | sweep: F64 {
  boom          | :tone(1.0, 0.06) | 0.62        | 0.001       | 0.085      | 4.5       | 0.02
  thud          | :hiss(1.0)       | 0.7         | 0.001       | 0.01       | 1.0       | 1.0
  crack         | :hiss(1.6)       | 0.55        | 0.001       | 0.04       | 1.0       | 1.0
  clack         | :tone(1.6, 0.2)  | 0.14        | 0.001       | 0.014      | 1.0       | 1.0
  tick          | :hiss(5.0)       | 0.3         | 0.0003      | 0.009      | 1.0       | 1.0
  bass          | :tone(1.0, 0.32) | 0.28        | 0.004       | 0.15       | 1.0       | 1.0
  scrape        | :hiss(2.5)       | 0.19        | 0.006       | 0.045      | 0.45      | 0.03
  clank         | :hiss(2.0)       | 0.4         | 0.001       | 0.01       | 1.0       | 1.0
  plip          | :tone(1.0, 0.0)  | 0.1         | 0.001       | 0.03       | 0.45      | 0.018
  squelch       | :wah(180, 2400)  | 0.22        | 0.005       | 0.085      | 1.0       | 0.12
  slurp         | :hiss(7.0)       | 0.16        | 0.001       | 0.05       | 5.0       | 0.03
  whoosh        | :hiss(6.0)       | 0.4         | 0.03        | 0.25       | 0.1       | 0.5
  cymbal        | :hiss(0.7)       | 0.7         | 0.001       | 0.25       | 1.0       | 1.0
  clatter       | :hiss(3.0)       | 1.4         | 0.001       | 0.16       | 1.0       | 1.0
  patter        | :hiss(0.6)       | 0.09        | 0.03        | 0.14       | 1.0       | 1.0
  root          | :hiss(5.0)       | 0.6         | 0.001       | 0.025      | 1.0       | 1.0
  shell         | :tone(4.0, 0.1)  | 0.13        | 0.001       | 0.11       | 1.0       | 1.0
  spoon         | :tone(3.5, 0.12) | 0.1         | 0.001       | 0.4        | 1.0       | 1.0
  coconut       | :tone(3.0, 0.12) | 0.3         | 0.001       | 0.06       | 1.3       | 0.004
  bottle        | :tone(2.0, 0.06) | 0.17        | 0.012       | 0.19       | 0.93      | 0.03
  duck          | :wah(2600, 800)  | 0.34        | 0.008       | 0.09       | 1.15      | 0.04
}

pub fn Patch.at(self, hertz: F64, balance: F64, force: F64 = 1.0) -> Sound {
  volume = @volume * force
  Sound {
    timbre: @timbre,
    hertz,
    volume,
    attack: @attack,
    decay: @decay,
    bend: @bend,
    sweep: @sweep,
    balance,
  }
}
