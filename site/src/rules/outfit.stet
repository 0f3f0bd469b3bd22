// What an ant is wearing. The only way to change it is for a drip to land on her.
import json { Json }
import ./drip { Drip }
import ./field { rows }
import ./figure { Garment, Stance }
import ./ink { Hue }

// A stain has no color of its own. It keeps the drip that made it, and shows that drip's.
pub data Stain { garment: Garment, patch: Int, strength: Int, drip: Frozen<Drip> }

pub fn Stain.hue(self) -> Hue { @drip.ink.hue() }

// All that shows of a stain.
pub data Blot { garment: Garment, patch: Int, hue: Hue, strength: Int }
Blot is Json

pub fn Stain.blot(self) -> Blot {
  Blot { garment: @garment, patch: @patch, hue: @hue(), strength: @strength }
}

const drips_to_soak = 3

// How deep the dye is, where 1 is soaked through.
pub fn Blot.depth(self) -> F64 { F64(@strength) / F64(@garment.dose * drips_to_soak) }

// The drip with this id is on this garment.
data Touch { id: Int, garment: Garment }

// The oldest stain is first. `touches` has the drips that were on her at the last tick.
pub type Outfit { pub readonly stains: List<Stain> = [], touches: List<Touch> = [] }
  claim every stain in @stains { stain.strength > 0 and not stain.drip.ink.is_clear() }
  // A replay ends in the color of its stain.
  claim every stain in @stains { stain.drip.ends_in_its_color() }
  // No stain is too deep to rinse out, and each has one of its garment's patches to itself.
  claim every stain in @stains {
    stain.strength <= 3 * stain.garment.dose and 0 <= stain.patch < stain.garment.patches
  }
  claim every later in 0..@stains.size {
    every earlier in 0..later { not @stains[earlier].is_on_the_patch_of(@stains[later]) }
  }

spec fn Stain.is_on_the_patch_of(self, other: Stain) -> Bool {
  @garment == other.garment and @patch == other.patch
}

pub fn Outfit.new() -> Outfit { Outfit {} }

pub fn Outfit.blots(self) -> List<Blot> { @stains.map(stain => stain.blot()) }

// What's on each of the garment's patches, in order.
pub fn Outfit.patches_of(self, garment: Garment) -> List<Stain?> {
  // Every stain that she wears there is listed in its own place, and there are no others.
  claim result.size == garment.patches
  claim every stain in @stains {
    if stain.garment == garment { result[stain.patch] == stain }
  }

  claim every patch, found in result {
    if found is some(stain) {
      @stains.has(stain) and stain.garment == garment and stain.patch == patch
    }
  }

  List.filled_by(garment.patches, patch => {
    @stains.first_where(stain => stain.garment == garment and stain.patch == patch)
  })
}

// Several drips may splash her in one tick, so this returns what she wore just after each.
pub fn Outfit.stand_in(edit self, drips: [Drip], wearer: Stance) -> ignorable List<Outfit> {
  claim is_dressed(old self, self, drips, wearer)
  claim is_history(old self, result, self, drips, wearer)

  var worn = List<Outfit>()
  earlier = replace(edit @touches, touches_by(drips, wearer))
  for at, drip in drips {
    // She has met the drips so far.
    invariant has_stood_in(old self, self, drips[..at], wearer)
    invariant is_only_stained_by(old self, self, drips, wearer)

    if drip.cell.row >= rows and @meet(drip, wearer, earlier) { worn.push(self) }
  }

  worn
}

// These outfits lead from the one to the other, a single drip at a time, so none is left out.
pub spec fn is_history(
  before: Outfit,
  worn: [Outfit],
  after: Outfit,
  drips: [Drip],
  wearer: Stance,
) -> Bool {
  after.stains == (if worn.is_empty() { before.stains } else { worn[worn.size - 1].stains })
    and every at in 0..worn.size {
      any drip in drips {
        has_met(
          if at == 0 { before } else { worn[at - 1] },
          worn[at],
          drip,
          garment_entered(drip, wearer, before.touches),
        )
      }
    }
}

fn touches_by(drips: [Drip], wearer: Stance) -> List<Touch> {
  claim are_touches_by(result, drips, wearer)

  var touches = List<Touch>()
  for drip in drips {
    if drip.cell.row >= rows and wearer.garment_at(drip.cell.middle()) is some(garment) {
      touches.push(Touch { id: drip.id, garment })
    }
  }

  touches
}

// The drips have done all that they should to her, and nothing else has stained her.
pub spec fn is_dressed(before: Outfit, after: Outfit, drips: [Drip], wearer: Stance) -> Bool {
  opaque

  has_stood_in(before, after, drips, wearer)
    and is_only_stained_by(before, after, drips, wearer)
    and are_touches_by(after.touches, drips, wearer)
}

spec fn are_touches_by(touches: [Touch], drips: [Drip], wearer: Stance) -> Bool {
  every touch: Touch {
    touches.has(touch) == any drip in drips {
      drip.id == touch.id
        and drip.cell.row >= rows
        and wearer.garment_at(drip.cell.middle()) == touch.garment
    }
  }
}

// She has met, once and in order, each drip that's lower than the grid.
spec fn has_stood_in(before: Outfit, after: Outfit, drips: [Drip], wearer: Stance) -> Bool {
  last = drips.last() else return after.stains == before.stains
  earlier = drips[..drips.size - 1]
  if last.cell.row < rows { return has_stood_in(before, after, earlier, wearer) }

  any between: Outfit {
    has_stood_in(before, between, earlier, wearer)
      and has_met(between, after, last, garment_entered(last, wearer, before.touches))
  }
}

// Each stain is an old one that's no deeper, or was made by one of these drips, which is on it.
spec fn is_only_stained_by(before: Outfit, after: Outfit, drips: [Drip], wearer: Stance) -> Bool {
  every stain in after.stains {
    (any was in before.stains {
      was.is_on_the_patch_of(stain) and was.drip == stain.drip and was.strength >= stain.strength
    })
      or (drips.has(stain.drip.value)
        and wearer.garment_at(stain.drip.cell.middle()) == stain.garment)
  }
}

// A drip splashes the garment that it has come onto, whether it fell there or she walked into it.
// So as it trickles down an ant, it counts once for each. Returns true if it splashed one.
fn Outfit.meet(edit self, drip: Drip, wearer: Stance, earlier: [Touch]) -> Bool {
  proved require drip.cell.row >= rows

  // A drip that isn't touching her changes nothing.
  claim if wearer.garment_at(drip.cell.middle()) is none { identical(self, old self) }
  claim @touches == old @touches

  // A colored drip dyes the garment that it enters, and a clear one rinses it.
  claim has_met(old self, self, drip, garment_entered(drip, wearer, earlier))
  claim result == (garment_entered(drip, wearer, earlier) is not none)

  garment = wearer.garment_at(drip.cell.middle()) else return false
  if earlier.has(Touch { id: drip.id, garment }) { return false }
  @splash(garment, drip)
  true
}

spec fn has_met(before: Outfit, after: Outfit, drip: Drip, garment: Garment?) -> Bool {
  match garment {
    none => after.stains == before.stains
    some(entered) if drip.ink.is_clear() => after.stains == faded(before, entered)
    some(entered) => is_dyed_by(drip, entered, before.stains, after.stains)
  }
}

// The garment that the drip is on, unless it was on that one a tick ago.
spec fn garment_entered(drip: Drip, wearer: Stance, earlier: [Touch]) -> Garment? {
  garment = try wearer.garment_at(drip.cell.middle())
  if earlier.has(Touch { id: drip.id, garment }) { none } else { garment }
}

// Each stain on the garment is one unit weaker, and any that this uses up has gone.
spec fn faded(outfit: Outfit, garment: Garment) -> [Stain] {
  outfit.stains
    .map(stain => Stain {
      ..stain,
      strength: if stain.garment == garment { stain.strength - 1 } else { stain.strength },
    })
    .filter(stain => stain.strength > 0)
}

// The newest stain is this drip's, with at least its dose. Every other patch is as it was, and
// nothing that she already wore in this color has faded.
spec fn is_dyed_by(drip: Drip, garment: Garment, before: [Stain], after: [Stain]) -> Bool {
  made = after.last() else return false
  made.garment == garment
    and made.drip.value == drip
    and made.strength >= garment.dose
    and after[..after.size - 1] == before.filter(stain => not stain.is_on_the_patch_of(made))
    and every was in before {
      if was.is_on_the_patch_of(made) and was.hue() == made.hue() { made.strength >= was.strength }
    }
}

fn Outfit.splash(edit self, garment: Garment, drip: Drip) {
  proved require drip.ends_in_its_color()

  if drip.ink.is_clear() { @rinse(garment) } else { @dye(garment, drip) }
}

fn Outfit.rinse(edit self, garment: Garment) {
  // Clear rain adds nothing, and fades the garment that it lands on by the least that it can.
  claim @stains == faded(old self, garment)

  @stains = @stains.map(stain => stain.rinsed(garment)).filter(stain => stain.strength > 0)
}

fn Stain.rinsed(self, garment: Garment) -> Stain {
  if @garment == garment { Stain { ..self, strength: @strength - 1 } } else { self }
}

// A drip deepens a patch of its own color if one has room, and otherwise goes to the next patch.
fn Outfit.dye(edit self, garment: Garment, drip: Drip) {
  proved require not drip.ink.is_clear() and drip.ends_in_its_color()

  // The garment is stained by this very drip, and no other stain is new.
  claim is_dyed_by(drip, garment, old @stains, @stains)

  unfinished = @stains.first_where(stain => {
    stain.garment == garment
      and stain.hue() == drip.ink.hue()
      and stain.strength <= garment.dose * (drips_to_soak - 1)
  })

  patch = unfinished?.patch else @next_patch(garment)
  under = @stains.first_where(stain => stain.garment == garment and stain.patch == patch)
  kept = if under is some(stain) and stain.hue() == drip.ink.hue() { stain.strength } else { 0 }
  strength = min(kept + garment.dose, garment.dose * drips_to_soak)
  @stains.retain(stain => stain.garment != garment or stain.patch != patch)
  @stains.push(Stain { garment, patch, strength, drip: Frozen.of(drip) })
}

// The first plain patch, or else the one that was dyed longest ago.
fn Outfit.next_patch(self, garment: Garment) -> Int {
  dyed = @stains.filter(stain => stain.garment == garment).map(stain => stain.patch)
  for patch in 0..garment.patches {
    if not dyed.has(patch) { return patch }
  }

  dyed[0]
}
