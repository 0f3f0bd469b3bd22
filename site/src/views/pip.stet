// The smallest ant, the leak that stops her, and the rainbow that comes out when she gets to the
// front.
import ../handing
import ../play
import ../rules/figure { ground_y }
import ../rules/ink { Hue }
import ./ant_body { AntBody }
import ./sisters { placement }

pub view Pip() {
  live activity = play.march.smallest.activity

  <g
    class="pip"
    role="button"
    tabindex="0"
    aria-label="Little Pip"
    on.click={handing.choose_and_offer(:pip)}
    on.keydown.enter={handing.choose_and_offer(:pip)}
    on.keydown.space.prevent={handing.choose_and_offer(:pip)}
    class.hurrying={@activity is :trotting | :fleeing | :going_back}
    transform={placement(play.march.smallest.stance)}
  >
    // A glow sets her apart from the legs of whoever she's passing.
    <radialGradient id="glow">
      <stop offset="0.6" stop-color="#fffbe8" stop-opacity="0.7"/>
      <stop offset="1" stop-color="#fffbe8" stop-opacity="0"/>
    </radialGradient>
    <circle class="glow" cx="-4" cy="-52" r="90" fill="url(#glow)"/>
    // She walks on the near side of the path.
    <g class="body" transform="translate(0 8)">
      <AntBody blots={play.march.smallest.outfit.blots()}/>
    </g>
    if @activity is :greeting(_, _) {
      <path class="heart" d="M0-170c-50-34-18-62 0-36c18-26 50 2 0 36"/>
    }
  </g>
  <text class="tag" x={play.march.smallest.stance.x} y={ground_y + 17.0}>"Pip"</text>
}

// A leak may be a single drip wide, so it's marked more widely than that, and given a sign.
pub view Leaks() {
  for index, (from, to) in play.march.smallest.leaks(play.march.ground) key index {
    half = max((to - from) / 2.0, 9.0)
    <g
      class="leak"
      role="img"
      aria-label="The leak that stops Pip"
      transform="translate({(from + to) / 2.0} {ground_y})"
    >
      <rect class="shaft" x={-half} y="-166" width={2.0 * half} height="170"/>
      <ellipse class="pool" cy="5" rx={half + 13.0} ry="8"/>
      // The sign is off to one side, so that the drips don't run over it.
      <rect class="sign" x={-half - 52.0} y="-166" width="54" height="25" rx="6"/>
      <text x={-half - 25.0} y="-147">"leak"</text>
    </g>
  }
}

const rainbow: List<Hue> = [:red, :orange, :yellow, :green, :blue, :purple]

pub view Rainbow() {
  <g class="rainbow">
    for band, hue in rainbow key band {
      radius = 580 - band * 24
      <path
        d="M{600 - radius} 440a{radius} {radius - 190} 0 0 1 {2 * radius} 0"
        pathLength="1"
        stroke={hue.color}
        style.animation-delay="{band * 150}ms"
      />
    }
  </g>
}
