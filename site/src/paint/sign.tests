import ./label { Purpose, label_at }

// Points round the edge of a plate, and along its middle.
fn points_on(center: Vector, width: F64) -> List<Vector> {
  List.filled_by(
    27,
    i => center + Vector(F64(i / 3 - 4) / 8.0 * (width - 12.0), F64(i % 3 - 1) * 8.0),
  )
}

// The invitation is tried all round the place where the finish's sign would be without it.
test "wherever the outlet and the finish are, \"Plug in here\" and the way to the finish both show" {
  set_time_limit(120s)
  scene =
    each(Vector(936.0, 713.0), Vector(378.0, 377.0), Vector(308.0, 189.0), Vector(190.0, 192.0))
  advice = if scene.x > 900.0 { some(Area.box(Vector(720.0, 33.0), 404.0, 38.0)) } else { none }
  for distance in [0.0, 0.3, 0.5, 0.6, 2.0] {
    for degrees in 0..360 by 15 {
      way = Vector.at_angle(F64(degrees).to_radians())
      finish = scene / 2.0 + Vector(way.x * scene.x, way.y * scene.y) * distance
      usual = Arrow.at_edge(finish, scene)?.at else label_at(:finish, finish).plate.center
      for x in -100..=100 by 25 {
        for y in -45..=60 by 15 {
          expect_both_show(usual + Vector(F64(x), F64(y)), finish, scene, advice)
        }
      }
    }
  }
}

fn is_finish(sign: Sign) -> Bool {
  sign is :arrow(_) or (sign is :label(label) and label.purpose == :finish)
}

fn expect_both_show(outlet: Vector, finish: Vector, scene: Vector, advice: Area?) {
  socket = Area.circle(outlet + Vector(0.0, 12.0), 10.0)
  invitation = label_at(:invitation(0), outlet)
  neighbor = label_at(:neighbor(1), outlet + 5.0, width: 60.0)
  finish_label = label_at(:finish, finish, width: 60.0)
  signs = stack([invitation, neighbor], [socket, socket], finish_label, scene, advice)
  for point in points_on(invitation.plate.center, 100.0) {
    seen = signs.last_where(sign => sign.has(point) and sign is not :advice(_))
    expect (outlet, finish, seen?.outlet()) == (outlet, finish, some(0))
  }

  way_out = signs.filter(is_finish)[0]
  expect not way_out.has(socket.center)
  points = match way_out {
    :advice(_) => panic("that isn't the finish's sign")
    :label(label) => points_on(label.plate.center, 60.0) + [finish - Vector(0.0, 1.0)]
    :arrow(Arrow { at, tip }) => {
      way = (tip - at).direction()
      expect (finish - at).direction().distance_to(way) < 1e-9 and (finish - tip).dot(way) > -1e-9
      barb = way.turned_right() * 9.0
      points_on(at, 62.0) + [tip - way, tip - way * 18.0 + barb, tip - way * 18.0 - barb]
    }
  }

  for point in points {
    is_seen = signs.last_where(sign => sign.has(point)) is some(top) and is_finish(top)
    expect (outlet, finish, is_seen and Area.box(scene / 2.0, scene.x, scene.y).has(point))
      == (outlet, finish, true)
  }
}

test "the advice stays at whichever edge it's at, until \"Plug in here\" comes under it or goes" {
  (is_invitation, is_under, is_low) = (each(true, false), each(true, false), each(true, false))
  purpose: Purpose = if is_invitation { :invitation(0) } else { :neighbor(0) }
  label = label_at(purpose, Vector(700.0, if is_under { 70.0 } else { 90.0 }))
  advice = Area.box(Vector(720.0, 33.0), 404.0, 38.0)
  expect puts_advice_low([:label(label), :advice(advice)], advice, is_low)
    == (is_invitation and is_low != is_under)
  expect not puts_advice_low([:label(label)], none, is_low)
}
