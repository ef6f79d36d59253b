// A few words on a plate, which points down at an outlet or at the finish. Everything here is in
// CSS pixels.
import browser
import ../rules/area { Area }
import ../rules/vector { Vector }
import ./brush { Brush, ink }
import ./colors

// An invitation says "Plug in here". An outlet that has a neighbor says when that wants it.
pub type Purpose = invitation(outlet: Size) | neighbor(outlet: Size) | finish

pub data Label { purpose: Purpose, words: Text, tip: Vector, plate: Area }

// The finish's arrow has these too.
pub const finish_color = "#ffcf4d"
pub const outline = 1.5

const font_size = 12
const pointer_height = 5.0

table color_of(purpose: Purpose) -> Str {
  :invitation(_) => colors.free_outlet
  :neighbor(_)   => "#dfe5ea"
  :finish        => finish_color
}

pub fn Label.new(brush: Brush, purpose: Purpose, words: Str, tip: Vector) -> Label {
  half = Vector(brush.text_width(words, font_size) / 2.0 + 8.0, 10.5)
  center = tip - Vector(0.0, pointer_height + half.y)
  Label { purpose, words, tip, plate: Area { center, half: half - 10.0, rounding: 10.0 } }
}

pub fn Label.has(self, point: Vector) -> Bool {
  offset = point - @tip
  @plate.gap_to(point) <= outline / 2.0 or offset.x.abs() <= -offset.y <= pointer_height
}

// Areas that cover all of it between them.
pub fn Label.parts(self) -> List<Area> {
  [@plate, Area.circle(@tip - Vector(0.0, pointer_height), pointer_height)]
}

pub fn Label.paint(self, brush: Brush) {
  brush.on_screen(Vector {})
  brush.area(@plate, color_of(@purpose))
  brush.outline(outline, ink)
  brush.on_screen(@tip)
  brush.trace([Vector(-1.0, -1.0) * pointer_height, Vector {}, Vector(1.0, -1.0) * pointer_height])
  brush.fill(ink)
  paint_words(brush, @words, -15.0)
}

// The words stay solid where the rest is faded.
pub fn paint_words(brush: Brush, words: Str, y: F64) {
  alpha = brush.pen.global_alpha
  brush.pen.global_alpha = 1
  brush.text(words, 0.0, y, font_size, ink)
  brush.pen.global_alpha = alpha
}
