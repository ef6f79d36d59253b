import test_tabs { BrowserTab, css, wait }
import ../helpers { choose_launderette, open_game, turn_up }
import ../palette
import ../pixels { hex_at }

test "there's an arrow just when some of the label is off the scene" {
  scene = Vector(400.0, 300.0)
  on = [Vector(200.0, 150.0), Vector(31.0, 27.0), Vector(369.0, 300.0)]
  off = [Vector(30.0, 150.0), Vector(370.0, 150.0), Vector(200.0, 26.0), Vector(200.0, 301.0)]
  expect on.all(finish => Arrow.at_edge(finish, scene) is none)
  expect off.all(finish => Arrow.at_edge(finish, scene) is not none)
}

test "wherever the finish is, the arrow is whole, is at the edge, and points straight at it" {
  scene = each(Vector(936.0, 713.0), Vector(1022.0, 300.0), Vector(190.0, 700.0))
  for distance in 60..1500 by 20 {
    for degrees in 0..360 by 3 {
      finish = scene / 2.0 + Vector.at_angle(F64(degrees).to_radians()) * F64(distance)
      Arrow { at, tip } = Arrow.at_edge(finish, scene) else continue
      way = (tip - at).direction()
      expect (finish - at).direction().distance_to(way) < 1e-9 and (finish - tip).dot(way) > -1e-9

      // Each of these is how far a part of the arrow is from one of the scene's edges.
      (corner, far) = (at - plate, scene - at - plate)
      gaps = [corner.x, corner.y, far.x, far.y, tip.x, tip.y, scene.x - tip.x, scene.y - tip.y]
      expect gaps.all(gap => gap > 3.9) and gaps.any(gap => gap < 31.0)
    }
  }
}

// How far down the scene there's the arrow's yellow, at this distance from its left edge.
fn yellow_rows(tab: BrowserTab, x: F64) -> List<F64> {
  rows = List.filled_by(89, i => F64(i * 8))
  rows.filter(y => hex_at(tab, css("#scene"), Vector(x, y)) == palette.finish_arrow)
}

test "in Ironing Day an arrow at the left edge shows the way, until the whole room is in view"
    with test_tabs {
  set_time_limit(120s)
  tab = open_game()
  tab.resize(1280, 800)
  choose_launderette(tab, "Ironing Day")
  turn_up(tab, 1s)
  wait(3500ms)

  // Its head is at the edge, and its plate is just behind.
  expect yellow_rows(tab, 12.0) == [320.0] and yellow_rows(tab, 39.0) == [320.0, 328.0]
  tab.press("p")
  tab.set_frame_rate(1)
  wait(6s)
  expect yellow_rows(tab, 12.0).is_empty()
}
