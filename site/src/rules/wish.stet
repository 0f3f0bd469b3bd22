// What each sister wishes for in each round, and how near she is to wearing it.
import ./column { sisters }
import ./figure { Garment }
import ./flower { Flower }
import ./ink { Hue }
import ./outfit { Blot }

pub const rounds = 3

pub data Wish { garment: Garment, hue: Hue }

// A round's wishes are Fern's, Edie's, Dot's, Clover's, Bea's and Ada's, as their ids are.
const wishes: [[(Hue, Garment); sisters]; rounds] = [
  [
    (:red, :skirt), (:blue, :cap), (:yellow, :vest), (:red, :stockings), (:blue, :feelers),
    (:yellow, :cap),
  ],
  [
    (:purple, :stockings), (:green, :feelers), (:pink, :skirt), (:orange, :cap), (:sky, :vest),
    (:cream, :skirt),
  ],
  [
    (:mint, :cap), (:lilac, :skirt), (:brown, :stockings), (:peach, :vest), (:brown, :cap),
    (:fawn, :feelers),
  ],
]

// Rounds are counted from 0.
pub fn wish_of(round: Int, id: Int) -> Wish {
  require 0 <= round < rounds and 0 <= id < sisters

  (hue, garment) = wishes[round][id]
  Wish { garment, hue }
}

// How many of the garment's stripes or spots are just the right color.
pub fn Wish.progress(self, blots: [Blot]) -> Int {
  claim 0 <= result <= @garment.patches
  claim (result == @garment.patches) == @is_worn(blots)

  var done = 0
  for patch in 0..@garment.patches {
    if @is_on(patch, blots) { done += 1 }
  }

  done
}

pub fn Wish.is_worn(self, blots: [Blot]) -> Bool {
  claim result == every patch in 0..@garment.patches {
    any blot in blots {
      blot.garment == @garment and blot.patch == patch and blot.hue == @hue
    }
  }

  for patch in 0..@garment.patches {
    if not @is_on(patch, blots) { return false }
  }

  true
}

fn Wish.is_on(self, patch: Int, blots: [Blot]) -> Bool {
  blots.any(blot => blot.garment == @garment and blot.patch == patch and blot.hue == @hue)
}

// The flowers that a drip has to cross, in any order.
pub table flowers_for(hue: Hue) -> List<Flower> {
  :clear  => []
  :red    => [:poppy]
  :blue   => [:cornflower]
  :yellow => [:buttercup]
  :purple => [:poppy, :cornflower]
  :orange => [:poppy, :buttercup]
  :green  => [:cornflower, :buttercup]
  :brown  => [:poppy, :cornflower, :buttercup]
  :pink   => [:poppy, :daisy]
  :sky    => [:cornflower, :daisy]
  :cream  => [:buttercup, :daisy]
  :lilac  => [:poppy, :cornflower, :daisy]
  :peach  => [:poppy, :buttercup, :daisy]
  :mint   => [:cornflower, :buttercup, :daisy]
  :fawn   => [:poppy, :cornflower, :buttercup, :daisy]
}

// As in "a red skirt", "an orange cap" or "blue feelers".
pub fn Wish.words(self) -> Text {
  article = if @garment is :feelers | :stockings {
    ""
  } else if @hue is :orange {
    "an "
  } else {
    "a "
  }

  "{article}{@hue.name} {@garment.name}"
}
