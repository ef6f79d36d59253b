// Flat shapes, on the screen or on any plane in the room.
import browser
import math { tau }
import ../rules/area { Area }
import ../rules/vector { Vector }
import ./camera { Camera, Point }

pub const ink = "#21303f"

pub data Brush { pen: CanvasRenderingContext2D, camera: Camera, pixel_ratio: F64 }

pub fn size_of(canvas: HTMLCanvasElement) -> Vector {
  Vector(F64(canvas.client_width), F64(canvas.client_height))
}

// Wipes a canvas, and gives it as many pixels as it covers on the screen.
pub fn Brush.on_blank(canvas: HTMLCanvasElement, camera: Camera) -> Brush? {
  pen = try canvas.get_context("2d")
  pixel_ratio = min(window.device_pixel_ratio, 2.0)
  width = (camera.size.x * pixel_ratio).to_int_clamped(1, 8192)
  height = (camera.size.y * pixel_ratio).to_int_clamped(1, 8192)
  if canvas.width != width { canvas.width = width }
  if canvas.height != height { canvas.height = height }

  pen.reset_transform()
  pen.clear_rect(0, 0, width, height)
  pen.line_cap = :round
  pen.line_join = :round
  Brush { pen, camera, pixel_ratio }
}

// From now on, shapes lie on the plane through `origin`, with x along `right` and y along `down`.
pub fn Brush.on_plane(self, origin: Point, right: Point, down: Point) {
  at = @camera.project(origin) * @pixel_ratio
  x = @camera.step(right) * @pixel_ratio
  y = @camera.step(down) * @pixel_ratio
  @pen.set_transform(x.x, x.y, y.x, y.y, at.x, at.y)
}

pub fn Brush.on_floor(self) { @on_plane(Point {}, Point { x: 1.0 }, Point { y: 1.0 }) }

// From now on, shapes face the viewer, and are measured in meters from `origin`.
pub fn Brush.facing_viewer(self, origin: Point) {
  @on_screen(@camera.project(origin))
  @pen.scale(@camera.scale, @camera.scale)
}

// From now on, shapes are measured in CSS pixels from `origin`.
pub fn Brush.on_screen(self, origin: Vector) {
  at = origin * @pixel_ratio
  @pen.set_transform(@pixel_ratio, 0, 0, @pixel_ratio, at.x, at.y)
}

pub fn Brush.fill(self, color: Str) {
  @pen.fill_style = color
  @pen.fill()
}

// Draws round the shape that was last traced or filled.
pub fn Brush.outline(self, width: F64, color: Str) {
  @pen.line_width = width
  @pen.stroke_style = color
  @pen.stroke()
}

pub fn Brush.rect(self, x: F64, y: F64, width: F64, height: F64, color: Str, corner: F64 = 0.0) {
  @pen.begin_path()
  @pen.round_rect(x, y, width, height, corner)
  @fill(color)
}

pub fn Brush.disc(self, x: F64, y: F64, radius: F64, color: Str) {
  @oval(x, y, radius, radius, color)
}

pub fn Brush.oval(self, x: F64, y: F64, wide: F64, tall: F64, color: Str, angle: F64 = 0.0) {
  @pen.begin_path()
  @pen.ellipse(x, y, wide, tall, angle, 0, tau)
  @fill(color)
}

pub fn Brush.trace(self, points: [Vector]) {
  @pen.begin_path()
  for point in points { @pen.line_to(point.x, point.y) }
}

pub fn Brush.line(self, points: [Vector], width: F64, color: Str) {
  @trace(points)
  @outline(width, color)
}

// Fills an area, and `margin` more on every side.
pub fn Brush.area(self, area: Area, color: Str, margin: F64 = 0.0) {
  reach = area.half + area.rounding + margin
  from = area.center - reach
  @rect(
    from.x,
    from.y,
    reach.x * 2.0,
    reach.y * 2.0,
    color,
    corner: max(area.rounding + margin, 0.0),
  )
}

pub fn Brush.text(self, words: Str, x: F64, y: F64, size: Int, color: Str) {
  @set_font(size)
  @pen.fill_style = color
  @pen.fill_text(words, x, y)
}

pub fn Brush.text_width(self, words: Str, size: Int) -> F64 {
  @set_font(size)
  @pen.measure_text(words).width
}

fn Brush.set_font(self, size: Int) {
  @pen.font = "800 {size}px ui-rounded, system-ui, sans-serif"
  @pen.text_align = :center
  @pen.text_baseline = :middle
}
