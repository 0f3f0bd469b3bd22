// How an ant is coping with the puddle on her petal. Its load is counted in drips.

const too_heavy = 36

// She only relaxes well below that, so that a puddle which sloshes doesn't make her dither.
const light_again = 18
const ticks_to_notice = 100

pub type Effort = easy | wobbling(ticks: Int) | steadied

pub fn Effort.after_tick(self, load: Int, has_help: Bool) -> Effort {
  // With too heavy a puddle, she wobbles until a sister is there, and no longer.
  claim if load >= too_heavy {
    if has_help { result is :steadied } else { result is :wobbling(_) }
  }

  claim if load < light_again or (self is :easy and load < too_heavy) { result is :easy }

  // Once she has called for help, she isn't left alone until her load is light again.
  claim if @calls_for_help() and load >= light_again { result.calls_for_help() }

  if load < (if self is :easy { too_heavy } else { light_again }) { return :easy }
  if has_help { return :steadied }
  match self {
    :easy => :wobbling(0)
    :wobbling(ticks) => :wobbling(ticks + 1)
    :steadied => :wobbling(ticks_to_notice)
  }
}

pub fn Effort.calls_for_help(self) -> Bool {
  match self {
    :easy => false
    :wobbling(ticks) => ticks >= ticks_to_notice
    :steadied => true
  }
}

// How far she's leaning at this moment, in degrees.
pub fn Effort.sway(self) -> F64 {
  if self is :wobbling(ticks) { 9.0 * (F64(ticks) * 0.2).sin() } else { 0.0 }
}
