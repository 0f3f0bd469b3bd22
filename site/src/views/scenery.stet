// The cloud, the meadow and the path. The ants march on the spot, and the meadow slides past them.
import ../play
import ../rules/figure { ground_y }

pub const width = 1200
pub const height = 496

// The meadow is a picture of its own, so that the browser can slide it without painting it again.
// It's drawn twice over, and so has no seam when it starts again.
pub view Meadow() {
  <svg class="meadow drawing" viewBox="0 0 {2 * width} {height}" aria-hidden="true">
    for lap in -1..=2 {
      <g transform="translate({lap * width} {ground_y})">
        for blade in 0..24 { <path class="blade" d={blade_of_grass(blade)}/> }
      </g>
    }
    <rect class="earth" y={ground_y - 8.0} width={2 * width} height="60"/>
    for pebble in 0..40 {
      <path
        class="pebble"
        d="M{pebble * 60 + pebble % 20 * 37 % 29} {456 + pebble % 20 * 17 % 36}h{4 + pebble % 4 * 6}"
      />
    }
  </svg>
}

// The remainders are only there to make the blades uneven.
fn blade_of_grass(blade: Int) -> Text {
  tall = 70 + blade * blade * 53 % 210
  bend = blade * 47 % 110 - 60
  "M{blade * 50 + blade * 31 % 40} 0q0 {-tall * 2 / 3} {bend} {-tall}q{14 - bend} {tall / 3} {18 - bend} {tall}z"
}

pub view Cloud() {
  live puffs = "q30 30 74 4q46 34 98 0q30 22 62-2q44 32 86-2".repeat(4)

  <path class="cloud" d="M-30-10V18{@puffs}V-10Z"/>
}

// A warm light shows wherever the roof keeps the rain off.
pub view Shelter() {
  <linearGradient id="warmth" x2="0" y2="1">
    <stop stop-color="#ffe79a" stop-opacity="0"/>
    <stop offset="0.9" stop-color="#ffe79a" stop-opacity="0.75"/>
    <stop offset="1" stop-color="#ffefb8"/>
  </linearGradient>
  for index, stretch in play.march.ground.dry_stretches() key index {
    <rect
      class="shelter"
      x={stretch.0}
      y={ground_y - 190.0}
      width={stretch.1 - stretch.0}
      height="204"
      rx="8"
      fill="url(#warmth)"
    />
  }
}

pub view Splashes() {
  <g class="splashes">
    for splash in play.march.ground.splashes {
      spread = min(F64(splash.age), 8.0)
      <path
        d="M{splash.x() - F64(splash.age) * 0.6 - spread} {ground_y + F64(splash.id % 9)}h{2.0 * spread}"
        stroke={splash.hue.color}
        stroke-opacity={(0.7 - F64(splash.age) / 130.0).round_to(2)}
      />
    }
  </g>
}
