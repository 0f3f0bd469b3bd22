import ./field { cell_at, columns }
import ./figure { Garment }
import ./flower { Flower }
import ./ground { Ground }
import ./helpers { dressed_for, drip_across, roof_with_bowls, splash_on, stance_for, with_granted }
import ./ink { Hue }
import ./opening
import ./parade { Parade, ticks_per_second }
import ./petal { Grip }
import ./point { Point }
import ./scissors { snip }
import ./wish { Wish }

const fern = 0
const edie = 1
const dot = 2
const clover = 3

// One tick, as the page has it.
fn tick(edit story: Story, edit march: Parade) -> ignorable News {
  worn = march.tick()
  if not story.is_due(march.column, worn, march.smallest) {
    return News { has_sealed: false, granted: [] }
  }

  story.advance(march.column, worn, edit march.smallest, march.ticks)
}

fn play_until(
  edit story: Story,
  edit march: Parade,
  seconds: Int,
  is_done: fn(Story, Parade) -> Bool,
) -> Bool {
  for _ in 0..seconds * ticks_per_second {
    tick(edit story, edit march)
    if is_done(story, march) { return true }
  }

  false
}

fn count_of(hue: Hue, garment: Garment, march: Parade, id: Int) -> Int {
  outfit = march.column.ants[march.column.rank_of(id)].outfit
  outfit.stains.count(stain => stain.garment == garment and stain.hue() == hue)
}

// As if this sister had worn her wish for an instant, and nobody else had been splashed.
fn flash(edit story: Story, edit march: Parade, id: Int) -> News {
  outfit = dressed_for(wish_of(story.album.seals, id))
  worn = List.filled_by(sisters, rank => List.filled(if rank == id { 1 } else { 0 }, outfit))
  expect story.is_due(march.column, worn, march.smallest)
  story.advance(march.column, worn, edit march.smallest, 0)
}

test "two minutes of the opening scene grant nothing" {
  set_time_limit(180s)
  var story = Story(), march = opening.parade(1), most_blue = 0
  for _ in 0..120 * ticks_per_second {
    tick(edit story, edit march)
    most_blue = max(most_blue, count_of(:blue, :stockings, march, clover))
  }

  expect most_blue == 4 and story.album == Album()
}

test "Clover's wish is granted just as her fourth stripe turns red, and outlasts a downpour" {
  set_time_limit(180s)
  var story = Story(), march = Parade(1)
  march.column.hand(dot, snip(:poppy, :gutter))
  march.column.hold(dot, Grip { tilt: 20, height: 80, lean: 24 })
  expect play_until(
    edit story,
    edit march,
    8,
    (now, scene) => now.album.has_granted(clover) or count_of(:red, :stockings, scene, clover) == 4,
  )
  expect count_of(:red, :stockings, march, clover) == 4
  portrait = story.album.portrait(0, clover) else panic("it wasn't granted")
  expect portrait.blots == march.column.ants[clover].outfit.blots() and portrait.flowers == [:poppy]

  kept = copy story.album
  march.column.put_down(dot)
  march.weather = :downpour
  expect play_until(
    edit story,
    edit march,
    50,
    (_, scene) => scene.column.ants[clover].outfit.stains.is_empty(),
  )
  march.column.move(clover, 840)
  expect not play_until(edit story, edit march, 1, (now, _) => now.album != kept)
}

test "Fern's wish is granted the first time that all four stripes are purple" {
  set_time_limit(180s)
  var story = Story { album: with_granted(6) }, march = Parade(1)
  march.column.hand(edie, snip(:cornflower, :gutter))
  march.column.hold(edie, Grip { tilt: -14, height: 50, lean: -20 })
  march.column.hand(dot, snip(:poppy, :gutter))
  march.column.hold(dot, Grip { tilt: -14, height: 140, lean: -60 })
  expect play_until(
    edit story,
    edit march,
    20,
    (now, scene) => now.album.has_granted(fern) or count_of(:purple, :stockings, scene, fern) == 4,
  )
  portrait = copy story.album.portrait(1, fern) else panic("it wasn't granted")
  expect portrait.blots.count(blot => blot.garment == :stockings and blot.hue == :purple) == 4
  expect portrait.flowers == [:poppy, :cornflower]

  expect play_until(
    edit story,
    edit march,
    20,
    (_, scene) => count_of(:blue, :stockings, scene, fern) > 0,
  )
  expect story.album.portrait(1, fern) == portrait
}

test "a wish is granted even if another drip spoils it in the same tick" {
  var story = Story(), march = Parade(1), outfit = Outfit()
  (red, blue) = (drip_across([:poppy], id: 1), drip_across([:cornflower], id: 2))
  splash_on(edit outfit, :skirt, red, 9)
  var worn = List.filled(sisters, List<Outfit>())
  worn[fern] = outfit.stand_in([red, blue], stance_for(:skirt, red))
  expect not wish_of(0, fern).is_worn(outfit.blots())
  expect story.is_due(march.column, worn, march.smallest)
  expect story.advance(march.column, worn, edit march.smallest, 0).granted == [fern]
  expect story.album.portrait(0, fern)?.blots.map(blot => blot.hue) == [:red, :red, :red, :red]
}

test "a round only ends when Pip leads after the sixth wish, having greeted everyone afresh" {
  set_time_limit(180s)
  var story = Story { album: with_granted(5) }, march = Parade(1)
  roof_with_bowls(edit march)

  // She's leading, or else part of the way there.
  is_leading = each(true, false)
  expect play_until(edit story, edit march, 20, (_, scene) => if is_leading {
    scene.smallest.activity == :leading
  } else {
    scene.smallest.greeted.size == 3
  })

  expect not play_until(edit story, edit march, 1, (now, _) => now.album.seals > 0)

  expect flash(edit story, edit march, 5) == News { has_sealed: false, granted: [5] }
  expect play_until(
    edit story,
    edit march,
    5,
    (_, scene) => scene.smallest.stance.x == 248.0 - 80.0,
  )
  var touched = List<Int>()
  while story.album.seals == 0 {
    expect march.smallest.activity != :leading
    tick(edit story, edit march)

    // A greeting starts again if her sister walks off to help, so only its end is counted.
    if march.smallest.activity is :greeting(id, 45) { touched.push(id) }
  }

  expect touched == [0, 1, 2, 3, 4, 5] and march.smallest.activity == :leading
  expect story.album.wish(fern) == Wish { garment: :stockings, hue: :purple }
  expect not play_until(edit story, edit march, 1, (now, _) => now.album.seals > 1)
}

// Lets drips like this one land on her skirt. Each falls on from where it is, with no other rain.
fn pour_on_skirt(edit column: Column, id: Int, flowers: [Flower], count: Int) {
  skirt = column.ants[id].stance.to_scene(Point(Garment.skirt.x, Garment.skirt.y))
  drop = drip_across(flowers, column: cell_at(skirt).column, down_to: cell_at(skirt).row)
  for _ in 0..count {
    _ = column.stand_in([drop])
    _ = column.stand_in([])
  }
}

test "Dot's pink skirt is granted as round 2 begins, unless a stripe has rinsed out by then" {
  var story = Story { album: with_granted(5) }, march = Parade(1), dry = Ground()
  dry.tick(List.filled(columns, false), [])
  pour_on_skirt(edit march.column, dot, [:poppy, :daisy], 10)
  all_pink = copy march.column.ants[dot].outfit
  expect flash(edit story, edit march, 5).granted == [5]

  is_rinsed = each(false, true)
  if is_rinsed { pour_on_skirt(edit march.column, dot, [], 25) }
  while march.smallest.activity != :leading { march.smallest.tick(march.column, dry) }
  var worn = List.filled(sisters, List<Outfit>())
  worn[dot] = [all_pink, march.column.ants[dot].outfit]
  news = story.advance(march.column, worn, edit march.smallest, 0)
  expect news.has_sealed and news.granted.has(dot) == not is_rinsed
  expect story.album.wish(dot)?.progress(march.column.ants[dot].outfit.blots())
    == if is_rinsed { 3 } else { 4 }
}

test "a sixth wish from another tab sends Pip back, and her trip doesn't count in a later round" {
  var story = Story { album: with_granted(5) }, march = Parade(1), dry = Ground()
  dry.tick(List.filled(columns, false), [])
  unsplashed = List.filled(sisters, List<Outfit>())
  for count in [5, 11] {
    while march.smallest.activity != :leading { march.smallest.tick(march.column, dry) }
    var elsewhere = with_granted(count)
    expect elsewhere.behold(5, dressed_for(wish_of(count / 6, 5)), 0)
    expect not story.take_in(elsewhere)
    expect story.is_due(march.column, unsplashed, march.smallest)
    expect story.advance(march.column, unsplashed, edit march.smallest, 0)
      == News { has_sealed: false, granted: [] }
    expect march.smallest.activity == :going_back and march.smallest.greeted.is_empty()
  }
}
