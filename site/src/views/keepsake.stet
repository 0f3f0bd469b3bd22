// The album, and the button that opens it.
import icons { Icon }
import widgets/dialog
import widgets/tabs
import ../keeping
import ../play
import ../rules/album { Portrait }
import ../rules/ant { names }
import ../rules/column { sisters }
import ../rules/figure { Garment }
import ../rules/outfit { Blot }
import ../rules/wish { rounds, wish_of }
import ../words { listed }
import ./ant_body { AntBody }

pub view AlbumButton() {
  var is_open = false

  <button class="opener" on.click={@is_open = true}><Icon name={icons.book_heart}/>"Album"</button>
  if @is_open { <OpenAlbum on.close={@is_open = false}/> }
}

view OpenAlbum(on.close) {
  var shown = min(play.story.album.seals, rounds - 1)

  action begin_anew() {
    skip if running

    detail = "Every portrait and seal will be gone for good. The scene starts over at round 1, in every open tab."
    if not await dialog.confirm(
      "Begin a new album?",
      detail: detail,
      accept: "Empty the album",
      is_destructive: true,
    ) {
      return
    }

    keeping.begin_anew()
    @shown = 0
  }

  <dialog.Dialog class="album" aria-label="The album" on.close={on.close()}>
    <header>
      <h2>"The album"</h2>
      <button class="ghost icon" aria-label="Close the album" on.click={on.close()}>
        <Icon name={icons.x}/>
      </button>
    </header>
    if keeping.was_unreadable {
      <p class="alert warning" role="alert">
        "The earlier album that this browser had saved couldn’t be read."
      </p>
    }
    if keeping.has_failed {
      <p class="alert warning" role="alert">
        "This browser won’t save the album, so what’s new in it will only last for this visit."
      </p>
    }
    <tabs.Tabs
      id="pages"
      aria-label="Pages"
      items={List.filled_by(rounds, round => round)}
      selected={@shown}
      on.select={@shown = value}
    >
      view label(round) {
        "Round {round + 1}"
        if round < play.story.album.seals {
          <Icon name={icons.award}/><span class="sr-only">", sealed"</span>
        }
      }
    </tabs.Tabs>
    <tabs.Panel id="pages"><Leaf round={@shown}/></tabs.Panel>
    <footer><button class="ghost" on.click={begin_anew()}>"Begin a new album"</button></footer>
  </dialog.Dialog>
}

view Leaf(round: Int) {
  live seals = play.story.album.seals

  <ul class="frames">
    for id in 0..sisters {
      <li data-name={names[id]}>
        if play.story.album.portrait(round, id) is some(portrait) {
          <FilledFrame round={round} id={id} portrait={portrait}/>
        } else {
          <div class="frame vacant" aria-hidden="true">
            if round > @seals { "?" }
          </div>
          <strong>{names[id]}</strong>
          <span>
            if round > @seals {
              "Her wish is a secret."
            } else {
              "Still wishes for {wish_of(round, id).words()}."
            }
          </span>
        }
      </li>
    }
  </ul>
  <p class="standing">
    if round < @seals {
      <Seal round={round}/>
      "Six wishes came true, and Pip led the way."
    } else if round > @seals {
      "These wishes wait until round {round} has ended."
    } else if play.story.album.has_granted_all() {
      "This page gets its seal when Pip next leads the way."
    } else {
      "Grant all six wishes, and then roof Pip’s way to the front."
    }
  </p>
}

view FilledFrame(round: Int, id: Int, portrait: Portrait) {
  <svg
    class="frame portrait drawing"
    viewBox="-80 -144 160 154"
    role="img"
    aria-label="{names[id]}, wearing {described(portrait.blots)}"
  >
    <ellipse class="shadow" cx="-2" cy="0" rx="56" ry="6"/>
    <AntBody blots={portrait.blots} mood={:joyful}/>
    <path class="pen" d="M5-65Q10-50 24-54"/>
  </svg>
  <strong>{names[id]}</strong>
  <span>"Wished for {wish_of(round, id).words()}."</span>
  <small>
    "The last drip crossed {portrait.flowers.map(flower => flower.name).join(", then ")}."
  </small>
}

// As in "on her vest red and blue; on her skirt red".
fn described(blots: [Blot]) -> Text {
  Garment.all
    .filter_map(garment => {
      hues: List<Text> = blots
        .filter(blot => blot.garment == garment)
        .sorted_by(blot => blot.patch)
        .map(blot => blot.hue.name)
      if hues.is_empty() { none } else { "on her {garment.name} {listed(hues)}" }
    })
    .join("; ")
}

view Seal(round: Int) {
  <svg
    class="seal drawing"
    viewBox="-30 -30 60 60"
    role="img"
    aria-label="The seal of round {round + 1}"
  >
    <circle class="scallops" r="23" pathLength="14"/>
    <circle class="wax" r="23"/>
    <circle class="rim" r="18"/>
    <text y="8">{["I", "II", "III"][round]}</text>
  </svg>
}
