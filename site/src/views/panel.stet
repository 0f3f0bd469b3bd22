// The chosen ant's controls. They do all that dragging does, for a keyboard or a careful hand.
import icons { Icon }
import ../arranging
import ../choosing
import ../play
import ../rules/outfit { Outfit }
import ../rules/petal { Grip }
import ../rules/wish { flowers_for }
import ../words { listed }
import ./wardrobe { Wardrobe }

pub view Panel() {
  <section class="panel" aria-label="The chosen ant" tabindex="-1">
    match choosing.chosen {
      :sister(id) => <SisterControls id={id}/>
      :pip => <PipControls/>
    }
  </section>
}

view SisterControls(id: Int) {
  live ant = play.sister(id)

  <header>
    <h2>{@ant.name()}</h2>
    if @ant.petal is not none {
      <button class="ghost small" on.click={play.put_down(id)}>"Put it down"</button>
    }
    <button
      class="icon small"
      aria-label="Step back"
      data-tip="Step back"
      on.click={arranging.step(id, false)}
    >
      <Icon name={icons.arrow_left}/>
    </button>
    <button
      class="icon small"
      aria-label="Step forward"
      data-tip="Step forward"
      on.click={arranging.step(id, true)}
    >
      <Icon name={icons.arrow_right}/>
    </button>
  </header>
  if @ant.petal is some(held) {
    <GripSliders id={id} grip={held.grip} key={id}/>
  } else {
    <p class="idle">"Her hands are free. Cut her a piece of a flower."</p>
  }
  <WishInWords id={id} outfit={@ant.outfit}/>
  <Wardrobe wearer={@ant.name()} outfit={@ant.outfit}/>
}

// The count is of what she's wearing now, so it goes on changing after her wish is granted.
view WishInWords(id: Int, outfit: Outfit) {
  <p class="wish">
    if play.story.album.wish(id) is some(wish) {
      is_granted = play.story.album.has_granted(id)
      <span>
        if is_granted { "Wish granted: " } else { "She wishes for " }
        <strong>{wish.words()}</strong>
        ", from {listed(flowers_for(wish.hue).map(flower => flower.name))}."
      </span>
      " "
      <strong class="progress">"{wish.progress(outfit.blots())} of {wish.garment.patches}"</strong>
    } else {
      "All her wishes have come true."
    }
  </p>
}

view GripSliders(id: Int, grip: Grip) {
  <div class="sliders">
    <Slider
      label="Tilt"
      low={-petal.most_tilt}
      high={petal.most_tilt}
      amount={grip.tilt}
      on.slide={arranging.slide(id, :tilt, Grip { ..grip, tilt: value })}
    />
    <Slider
      label="Height"
      low={petal.least_height}
      high={petal.most_height}
      amount={grip.height}
      on.slide={arranging.slide(id, :height, Grip { ..grip, height: value })}
    />
    <Slider
      label="Lean"
      low={-petal.most_lean}
      high={petal.most_lean}
      amount={grip.lean}
      on.slide={arranging.slide(id, :lean, Grip { ..grip, lean: value })}
    />
  </div>
}

view Slider(label: Str, low: Int, high: Int, amount: Int, on.slide: Int) {
  <label>
    {label}<input type="range" min={low} max={high} value={amount} on.input={on.slide(value)}/>
  </label>
}

view PipControls() {
  <header>
    <h2>"Pip"</h2>
    <button class="small" on.click={play.send_pip_back()}>"Send her to the back"</button>
  </header>
  <p class="idle">
    "She’s too little to carry anything. On this trip she has touched feelers with {play.march.smallest.greeted.size} of her 6 sisters."
  </p>
  <p class="wish">"All that she wants is a dry way to the front."</p>
  <Wardrobe wearer="Pip" outfit={play.march.smallest.outfit}/>
}
