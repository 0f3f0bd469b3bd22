// The end of round 3: the sun comes out, the meadow flowers, and all 18 portraits are hung up.
import ../play
import ../rules/figure { ground_y }
import ../rules/flower { Flower }
import ../rules/ink { Hue }
import ./ant_body { AntBody }
import ./blossom { Blossom }
import ./scenery

// This part is drawn behind the ants. The remainders are only there to make it uneven.
pub view FinaleMeadow() {
  <g class="finale-meadow" aria-hidden="true">
    <rect class="sunlight" width={scenery.width} height={scenery.height}/>
    for bloom in 0..12 {
      tall = 120 + bloom * 53 % 110
      <g transform="translate({50 + bloom * 100} {ground_y - 6.0})">
        <g class="sprout" style.animation-delay="{bloom * 7 % 12 * 120}ms">
          <path class="stem" d="M0 0q{bloom % 3 * 16 - 16} {-tall / 2} 0 {-tall}"/>
          <g transform="translate(0 {-tall}) scale({0.3 + F64(bloom % 3) * 0.05})">
            <Blossom flower={Flower.all[bloom % 4]}/>
          </g>
        </g>
      </g>
    }
  </g>
}

pub view FinaleGarland() {
  <g
    class="finale"
    role="img"
    aria-label="The meadow is in flower, and all 18 portraits hang over the dancing ants"
  >
    for flake in 0..42 {
      <g transform="translate({flake * 173 % scenery.width} {flake * 97 % 280})">
        <path
          class="confetti"
          d="M0-9Q9-2 0 9Q-9-2 0-9"
          fill={Hue.all[1 + flake % 14].color}
          style.animation-delay="{flake * 211 % 3000}ms"
        />
      </g>
    }
    <path class="string" d="M0 34{"q200 72 400 0".repeat(3)}"/>
    for at, frame in play.story.album.frames key at {
      portrait = frame else continue

      // Each round has a swag of the string.
      along = (F64(at % 6) + 0.5) / 6.0
      <g transform="translate({(F64(at) + 0.5) * F64(scenery.width) / 18.0} {34.0 + 144.0 * along * (1.0 - along)})">
        <g class="card-on-string" style.animation-delay="{at * 140}ms">
          <rect class="mount" x="-29" y="2" width="58" height="62" rx="4"/>
          <g transform="translate(1 58) scale(0.37)">
            <AntBody blots={portrait.blots} mood={:joyful}/>
          </g>
          <path class="peg" d="M0-4v10"/>
        </g>
      </g>
    }
  </g>
}
