import ./signpost { Arrow }

// A label that's 21 pixels high, over a pointer of 5.
fn tag_at(tip: Vector, width: F64) -> Tag {
  half = Vector(width / 2.0 - 10.0, 0.5)
  Tag { words: "", tip, plate: Area { center: tip - Vector(0.0, 15.5), half, rounding: 10.0 } }
}

// Points round the edge of a plate, and along its middle.
fn points_on(center: Vector, width: F64) -> List<Vector> {
  List.filled_by(
    27,
    i => center + Vector(F64(i / 3 - 4) / 8.0 * (width - 12.0), F64(i % 3 - 1) * 8.0),
  )
}

// The invitation is tried all round the place where the finish's sign would be without it.
test "wherever the outlet and the finish are, \"Plug in here\" and the way to the finish both show" {
  set_time_limit(120s)
  scene =
    each(Vector(936.0, 713.0), Vector(378.0, 377.0), Vector(308.0, 189.0), Vector(190.0, 192.0))
  advice = if scene.x > 900.0 { some(Area.box(Vector(720.0, 33.0), 404.0, 38.0)) } else { none }
  for distance in [0.0, 0.3, 0.5, 0.6, 2.0] {
    for degrees in 0..360 by 15 {
      way = Vector.at_angle(F64(degrees).to_radians())
      finish = scene / 2.0 + Vector(way.x * scene.x, way.y * scene.y) * distance
      usual = match Signpost(tag_at(finish, 60.0), scene, []) {
        :label(tag) => tag.plate.center
        :arrow(arrow) => arrow.at
      }

      for x in -100..=100 by 25 {
        for y in -45..=60 by 15 {
          expect_both_show(usual + Vector(F64(x), F64(y)), finish, scene, advice)
        }
      }
    }
  }
}

fn expect_both_show(outlet: Vector, finish: Vector, scene: Vector, advice: Area?) {
  tag = tag_at(outlet, 100.0)
  socket = Area.circle(outlet + Vector(0.0, 12.0), 10.0)
  invitation = Label { outlet: 0, tag, color: "", is_invitation: true }
  neighbor = Label {
    ..invitation,
    outlet: 1,
    tag: tag_at(outlet + 5.0, 60.0),
    is_invitation: false,
  }

  signs = stack([invitation, neighbor], [socket, socket], tag_at(finish, 60.0), scene, advice)
  for point in points_on(tag.plate.center, 100.0) {
    seen = signs.last_where(sign => sign.has(point) and sign is not :advice(_))
    expect (outlet, finish, seen?.outlet()) == (outlet, finish, some(0))
  }

  signpost = signs.filter_map(sign => if sign is :finish(it) { some(it) } else { none })[0]
  expect not signpost.has(socket.center)
  points = match signpost {
    :label(label) => points_on(label.plate.center, 60.0) + [finish - Vector(0.0, 1.0)]
    :arrow(Arrow { at, tip }) => {
      way = (tip - at).direction()
      expect (finish - at).direction().distance_to(way) < 1e-9 and (finish - tip).dot(way) > -1e-9
      barb = way.turned_right() * 9.0
      points_on(at, 62.0) + [tip - way, tip - way * 18.0 + barb, tip - way * 18.0 - barb]
    }
  }

  for point in points {
    is_seen = signs.last_where(sign => sign.has(point)) is some(:finish(_))
    expect (outlet, finish, is_seen and Area.box(scene / 2.0, scene.x, scene.y).has(point))
      == (outlet, finish, true)
  }
}

test "the advice stays at whichever edge it's at, until \"Plug in here\" comes under it or goes" {
  (is_invitation, is_under, is_low) = (each(true, false), each(true, false), each(true, false))
  tag = tag_at(Vector(700.0, if is_under { 70.0 } else { 90.0 }), 100.0)
  label = Label { outlet: 0, tag, color: "", is_invitation }
  advice = Area.box(Vector(720.0, 33.0), 404.0, 38.0)
  expect puts_advice_low([:label(label), :advice(advice)], advice, is_low)
    == (is_invitation and is_low != is_under)
  expect not puts_advice_low([:label(label)], none, is_low)
}
