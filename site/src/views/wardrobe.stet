// What the chosen ant is wearing, with a button to follow the drip that made each stain.
import ../following
import ../rules/figure { Garment }
import ../rules/outfit { Outfit }

// Every patch keeps its button, dyed or not, so that none moves as it's about to be pressed. Both
// hints take up room for the same reason, since one may need more lines than the other.
pub view Wardrobe(wearer: Str, outfit: Outfit) {
  <p>
    <span class.unsaid={not outfit.stains.is_empty()}>"Plain, so far. Aim a gutter at her."</span>
    <span class.unsaid={outfit.stains.is_empty()}>
      "Pick a stain to follow the drip that made it."
    </span>
  </p>
  <div class="garments">
    for garment in Garment.all {
      <div class="garment" role="group" aria-label={garment.name}>
        <span aria-hidden="true">{garment.name}</span>
        <div class="patches" style.width="{garment.patches.ceil_div(2)}em">
          for patch, stain in outfit.patches_of(garment) key patch {
            kind = if garment == :cap { "spot" } else { "stripe" }
            <button
              class="plain"
              disabled={stain is none}
              aria-label="Follow the drip on her {garment.name}, {kind} {patch + 1}, {stain?.hue().name else "plain"}"
              on.click={if stain is some(picked) { following.follow(wearer, picked) }}
            >
              <span
                class="blot"
                data-hue={stain?.hue().name}
                style.background-color={stain?.hue().color else "transparent"}
              ></span>
            </button>
          }
        </div>
      </div>
    }
  </div>
}
