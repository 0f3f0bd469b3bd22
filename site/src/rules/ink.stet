// The color of water, and how it changes as the water crosses petals.

// Ink remembers which dyes it has met. White is no color by itself, and only makes the others pale.
pub data Ink { red: Bool = false, yellow: Bool = false, blue: Bool = false, white: Bool = false }

pub const clear = Ink {}

pub fn Ink.is_clear(self) -> Bool { not (@red or @yellow or @blue) }

pub fn Ink.mixed_with(self, other: Ink) -> Ink {
  Ink {
    red: @red or other.red,
    yellow: @yellow or other.yellow,
    blue: @blue or other.blue,
    white: @white or other.white,
  }
}

pub table Hue | color: Literal {
  clear       | "#a9cbd8"
  red         | "#e5352b"
  yellow      | "#f6c21a"
  blue        | "#2f6fe0"
  orange      | "#f5821f"
  purple      | "#8e3fc4"
  green       | "#2fa552"
  brown       | "#8a5a36"
  pink        | "#f78fb3"
  cream       | "#f7e08f"
  sky         | "#6cc0fa"
  peach       | "#ffb78a"
  lilac       | "#c7a0ee"
  mint        | "#8adfb4"
  fawn        | "#cfa87f"
}

table hue_of(red: Bool, yellow: Bool, blue: Bool, white: Bool) -> Hue {
  false | false | false | _     => :clear
  true  | false | false | false => :red
  false | true  | false | false => :yellow
  false | false | true  | false => :blue
  true  | true  | false | false => :orange
  true  | false | true  | false => :purple
  false | true  | true  | false => :green
  true  | true  | true  | false => :brown
  true  | false | false | true  => :pink
  false | true  | false | true  => :cream
  false | false | true  | true  => :sky
  true  | true  | false | true  => :peach
  true  | false | true  | true  => :lilac
  false | true  | true  | true  => :mint
  true  | true  | true  | true  => :fawn
}

pub fn Ink.hue(self) -> Hue {
  // Water that looks clear never dyes anyone, and water that looks colored never rinses.
  claim (result == :clear) == @is_clear()

  hue_of(@red, @yellow, @blue, @white)
}
