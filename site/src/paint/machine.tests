import test_tabs { css }
import ../helpers { gallop_until, open_game }
import ../palette
import ../pixels { hex_at }

test "however it rocks, the cord leaves from the hole in the lid, over the place that's measured" {
  pose = Pose { at: Vector(2.0, 1.0), heading: each(0.0, 2.0) }
  load = each(Load.all)
  liters = each(load.liters, 0.0)
  for rpm in -380..=380 by 10 {
    for degrees in 0..360 by 15 {
      drum = Drum { load, rpm: F64(rpm), angle: F64(degrees).to_radians(), liters }
      washer = Washer { ..Washer(pose, load), drum }
      (end, block) = (cord_end(washer), cabinet(washer))
      expect end.on_floor().distance_to(pose.at) == 0.0
      expect (end - block.center - block.up).length() < 0.05

      // An outlet is 85 cm high. A hop of 7 cm adds less than a millimeter to a taut cord.
      expect end.z.is_near(0.85, 0.07)
    }
  }
}

test "the machine shows through the part of a label that covers it, and the rest stays solid"
    with test_tabs {
  set_time_limit(120s)
  tab = open_game(on: :phone)
  gallop_until(tab, 3s)

  // These run along the top of "Plug in here", over the floor, the machine's side and its door's
  // dark glass. Those two have 45% of the label's green.
  (over_side, over_glass) = ("#9ee2c8", "#398979")
  colors = [110.0, 146.0, 172.0].map(x => hex_at(tab, css("#scene"), Vector(x, 171.0)))
  expect colors == [palette.invitation, over_side, over_glass]
}
