// Replaying the way that a drip came, from the cloud to the stain that it made.
import ./narrator
import ./rules/drip { Step }
import ./rules/outfit { Stain }

// As much of the route as has been replayed.
pub var route: List<Step> = []

pub action follow(wearer: Text, stain: Stain) {
  restart if running

  petals = stain.drip.crossed.map(flower => flower.name).join(", then ")
  narrator.announce(
    "This drip fell clear, ran across {petals}, and dyed {wearer}’s {stain.garment.name} {stain.hue().name}."
  )

  steps = stain.drip.route
  for percent in 1..=100 {
    @route = steps[..(steps.size * percent).ceil_div(100)]
    await sleep(25ms)
  }

  await sleep(3500ms)
  @route = []
}

pub fn forget() {
  follow.stop()
  @route = []
}
