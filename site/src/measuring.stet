// What only the browser knows of the picture: where it is, and what's drawn at a point. A `pointer`
// is in the window's pixels.
import browser
import page
import ./choosing { Choice }
import ./play
import ./rules/field { cell_size, columns }
import ./rules/flower
import ./rules/point { Point }

const scene_width = F64(columns) * cell_size

pub fn pointer_of(event: PointerEvent) -> Point { Point(event.client_x, event.client_y) }

// The same point, in the picture's units.
pub fn in_scene(pointer: Point) -> Point {
  scene = page.rect(".scene") else panic("the picture is always drawn")
  (pointer - Point(scene.x, scene.y)) * (scene_width / scene.width)
}

pub fn is_in_the_picture(pointer: Point) -> Bool { is_over(".window", pointer) }
pub fn is_beside_pip(pointer: Point) -> Bool { is_over(".pip .glow", pointer) }

fn is_over(selector: Literal, pointer: Point) -> Bool {
  frame = page.rect(selector) else panic("the picture and Pip are always drawn")
  0.0 <= pointer.x - frame.x <= frame.width and 0.0 <= pointer.y - frame.y <= frame.height
}

// The ant who's drawn on top there, wherever a bow, a dance or a stride has put each part of her.
pub fn ant_at(pointer: Point) -> Choice? {
  for element in document.elements_from_point(pointer.x, pointer.y) {
    if element.closest(".pip .body") is not none { return :pip }
    if element.closest("[data-body-of]")?.get_attribute("data-body-of")?.to_int() is some(id) {
      return :sister(id)
    }
  }

  none
}

// A narrow window only shows part of the picture. This scrolls it just enough to show her petal.
pub fn bring_into_view(id: Int) {
  frame = page.rect(".window") else panic("the picture is always drawn")
  scene = page.rect(".scene") else panic("the picture is always drawn")
  scale = scene.width / scene_width
  middle = F64(play.place_of(id) + (play.sister(id).petal?.grip.lean else 0)) * scale
  reach = (flower.radius + 32.0) * scale
  scrolled = frame.x - scene.x
  wanted = min(max(scrolled, middle + reach - frame.width), middle - reach)
  if wanted != scrolled { Window.scroll("window", wanted.round().to_int_clamped(), 0) }
}
