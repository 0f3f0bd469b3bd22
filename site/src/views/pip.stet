// The smallest ant, and the rainbow that comes out when she gets to the front.
import ../arranging
import ../play
import ../rules/figure { ground_y }
import ../rules/ink { Hue }
import ./ant_body { AntBody }
import ./sisters { placement }

pub view Pip() {
  live activity = play.march.smallest.activity

  <g
    class="pip"
    role="button"
    tabindex="0"
    aria-label="Little Pip"
    on.click={arranging.choose_pip()}
    on.keydown.enter={arranging.choose_pip()}
    on.keydown.space.prevent={arranging.choose_pip()}
    class.hurrying={@activity is :trotting | :fleeing | :going_back}
    transform={placement(play.march.smallest.stance)}
  >
    // A glow sets her apart from the legs of whoever she's passing.
    <radialGradient id="glow">
      <stop offset="0.6" stop-color="#fffbe8" stop-opacity="0.7"/>
      <stop offset="1" stop-color="#fffbe8" stop-opacity="0"/>
    </radialGradient>
    <circle class="glow" cx="-4" cy="-52" r="90" fill="url(#glow)"/>
    // She walks on the near side of the path.
    <g transform="translate(0 8)"><AntBody blots={play.march.smallest.outfit.blots()}/></g>
    if @activity is :greeting(_, _) {
      <path class="heart" d="M0-170c-50-34-18-62 0-36c18-26 50 2 0 36"/>
    }
  </g>
  <text class="tag" x={play.march.smallest.stance.x} y={ground_y + 17.0}>"Pip"</text>
}

const rainbow: List<Hue> = [:red, :orange, :yellow, :green, :blue, :purple]

pub view Rainbow() {
  <g class="rainbow">
    for band, hue in rainbow key band {
      radius = 580 - band * 24
      <path
        d="M{600 - radius} 440a{radius} {radius - 190} 0 0 1 {2 * radius} 0"
        pathLength="1"
        stroke={hue.color}
        style.animation-delay="{band * 150}ms"
      />
    }
  </g>
}
