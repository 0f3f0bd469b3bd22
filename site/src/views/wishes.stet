// A sister's wish, as a little garment in a bubble over her back.
import ../rules/figure { Garment, Stance, ground_y }
import ../rules/wish { Wish }

// No petal comes down this low, and it's under the feelers of the sister behind.
const behind_her = 46.0
const bubble_y = ground_y - 96.0

pub view WishBubble(name: Str, stance: Stance, wish: Wish, is_granted: Bool) {
  live ahead = stance.facing()

  <g
    class="bubble"
    class.granted={is_granted}
    data-name={name}
    role="img"
    aria-label={
      if is_granted {
        "{name}’s wish for {wish.words()} is granted"
      } else {
        "{name} wishes for {wish.words()}"
      }
    }
    transform="translate({(stance.x - behind_her * @ahead).round_to(1)} {bubble_y})"
  >
    <circle class="thought" cx={36.0 * @ahead} cy="-1" r="2.4"/>
    <circle class="thought" cx={27.0 * @ahead} cy="-4" r="3.6"/>
    <circle class="thought" r="22"/>
    <LittleGarment wish={wish}/>
    if is_granted {
      <g class="check" transform="translate({15.0 * @ahead} -21)">
        <circle r="10"/>
        <path d="M-5 0L-1.5 4L5-4"/>
      </g>
    }
  </g>
}

// Its outline, and then its seams. Each fits a circle whose radius is 18.
table cloth(garment: Garment) -> (Str, Str) {
  :feelers   => ("M-13-9a5.5 5.5 0 1 0 11 0a5.5 5.5 0 1 0-11 0M4-6a5.5 5.5 0 1 0 11 0a5.5 5.5 0 1 0-11 0M-9-4Q-9 6-5 15H-1Q-5 6-5-4ZM7-1Q3 6 2 15H6Q7 7 11-1Z", "")
  :cap       => ("M-15 7C-16-14 11-15 11 3L18 7Q2 10-15 7Z", "M-15 3H11M-2-10v-3")
  :vest      => ("M-5-14L0-4L5-14H10Q9-5 13-3V12L4 15L0 11L-4 15L-13 12V-3Q-9-5-10-14Z", "M0-4V11M4 2h.1M4 7h.1")
  :skirt     => ("M-7-13H7V-8L16 9Q0 17-16 9L-7-8Z", "M-7-8H7M-3-3L-6 12M3-3L6 12")
  :stockings => ("M-13-13H-5V6L0 9Q1 14-4 14L-13 10ZM1-14H9V4L15 7Q16 12 11 12L1 8Z", "M-13-9h8M1-10h8")
}

pub view LittleGarment(wish: Wish) {
  <path
    class="cloth"
    data-garment={wish.garment.name}
    d={cloth(wish.garment).0}
    fill={wish.hue.color}
  />
  <path class="seams" d={cloth(wish.garment).1}/>
}
