// The outlets, and the cord.
import browser
import math { tau }
import ../rules/advice { invited_outlet }
import ../rules/area { Area }
import ../rules/cord { Holder }
import ../rules/outlet { Appliance, ms_until_irons_switch }
import ../rules/run { Run }
import ../rules/vector { Vector }
import ./brush { Brush, ink }
import ./camera { Camera, Point }
import ./colors
import ./label { Label, Purpose }
import ./machine

const post_height = 0.85
const coils = 22

// A socket faces the viewer, and is measured in meters from the top of its post.
const socket = Area { center: Vector {}, half: Vector(0.07, 0.07), rounding: 0.07 }
const socket_outline = 0.022

table color_of(holder: Holder) -> Str {
  :washer   => colors.cord
  :neighbor => "#8b99a6"
  :nobody   => colors.free_outlet
}

// A ring on the floor shows how far the cord will let the middle of the machine go.
pub fn paint_reach(brush: Brush, run: Run) {
  anchor = run.cord.anchor()
  brush.pen.begin_path()
  brush.pen.arc(anchor.x, anchor.y, cord.length, 0, tau)
  brush.pen.set_line_dash([0.14, 0.12])
  brush.outline(0.045, colors.cord)
  brush.pen.set_line_dash(List<F64>())
}

// `base` is the height of whatever the post stands on.
pub fn paint_post(brush: Brush, run: Run, index: Size, base: F64) {
  outlet = run.cord.outlets[index]
  holder = run.cord.holder(index, run.elapsed_ms)
  foot = (post_height - base) * brush.camera.elevation.cos()
  brush.facing_viewer(Point(outlet.at, post_height))
  brush.oval(0.0, foot, 0.09, 0.055, ink)
  brush.line([Vector {}, Vector(0.0, foot)], 0.045, ink)
  brush.area(socket, color_of(holder))
  brush.outline(socket_outline, ink)
  if holder == :nobody {
    for x in [-0.06, 0.03] { brush.rect(x, -0.05, 0.03, 0.1, ink) }
  } else {
    brush.disc(0.0, 0.0, 0.06, ink)
  }

  if outlet.neighbor is some(appliance) {
    beside = Vector(-0.2, foot - 0.1)
    if holder == :neighbor {
      brush.line([Vector {}, Vector(-0.08, foot), beside], 0.025, ink)
    }

    brush.pen.translate(beside.x, beside.y)
    paint_appliance(brush, appliance)
  }
}

fn paint_appliance(brush: Brush, appliance: Appliance) {
  match appliance {
    :radio => {
      brush.line([Vector(0.05, -0.15), Vector(0.15, -0.32)], 0.015, ink)
      brush.rect(-0.14, -0.15, 0.28, 0.18, "#e5484d", corner: 0.04)
      brush.disc(-0.05, -0.06, 0.055, "#f8f2e3")
    }
    :iron => {
      brush.line([Vector(-0.1, -0.06), Vector(-0.08, -0.16), Vector(0.06, -0.14)], 0.03, ink)
      brush.trace([
        Vector(-0.13, 0.03), Vector(-0.11, -0.08), Vector(0.08, -0.08), Vector(0.18, 0.03),
      ])
      brush.fill("#4f7fe0")
    }
  }
}

// The cord is a coil that always has the same length of wire in it, so it pulls straight just as
// the machine reaches its end.
pub fn paint_cord(brush: Brush, run: Run) {
  (from, to) = (machine.cord_end(run.washer), Point(run.cord.anchor(), post_height))
  span = cord.length - run.slack()
  radius = (cord.length.powi(2) - span.powi(2)).sqrt() / (tau * F64(coils))
  sideways = (to - from).on_floor().direction().turned_right()
  steps = coils * 8
  points = List.filled_by(steps + 1, i => {
    part = F64(i) / F64(steps)
    turn = part * tau * F64(coils)
    sag = min(run.slack(), 0.6) * part * (1.0 - part)
    coil = Point(sideways * turn.sin(), turn.cos()) * radius
    brush.camera.project(from + (to - from) * part + coil - Point { z: sag })
  })

  brush.on_screen(Vector {})
  brush.line(points, brush.camera.scale * 0.042, ink)
  brush.outline(brush.camera.scale * 0.024, if run.slack() < 0.2 { "#ff3b3b" } else { colors.cord })
}

// Where this brush paints each outlet's socket.
pub fn sockets(brush: Brush, run: Run) -> List<Area> {
  run.cord.outlets.map(outlet => socket_at(brush.camera, outlet.at))
}

fn socket_at(camera: Camera, at: Vector) -> Area {
  Area {
    center: camera.project(Point(at, post_height)),
    half: socket.half * camera.scale,
    rounding: (socket.rounding + socket_outline / 2.0) * camera.scale,
  }
}

// Labels the outlet that the plug is invited to, and those that someone else wants.
pub fn labels(brush: Brush, run: Run) -> List<Label> {
  var all = List<Label>()
  for index, outlet in run.cord.outlets {
    words = words_on(run, index) else continue
    purpose: Purpose = if invited_outlet(run) == index {
      :invitation(index)
    } else {
      :neighbor(index)
    }

    tip = brush.camera.project(Point(outlet.at, post_height + 0.22))
    all.push(Label(brush, purpose, words, tip))
  }

  all
}

fn words_on(run: Run, index: Size) -> Text? {
  if invited_outlet(run) == index { return "Plug in here" }
  seconds = ms_until_irons_switch(run.elapsed_ms).ceil_div(1000)
  match (try run.cord.outlets[index].neighbor, run.cord.holder(index, run.elapsed_ms)) {
    (_, :washer) => none
    (:radio, _) => "In use"
    (:iron, :neighbor) => "Free in {seconds} s"
    (:iron, :nobody) => "Free for {seconds} s"
  }
}
