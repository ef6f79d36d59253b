test "however it rocks, the cord leaves from the hole in the lid, over the place that's measured" {
  pose = Pose { at: Vector(2.0, 1.0), heading: each(0.0, 2.0) }
  load = each(Load.all)
  liters = each(load.liters, 0.0)
  for rpm in -380..=380 by 10 {
    for degrees in 0..360 by 15 {
      drum = Drum { load, rpm: F64(rpm), angle: F64(degrees).to_radians(), liters }
      washer = Washer { ..Washer(pose, load), drum }
      (end, block) = (socket(washer), cabinet(washer))
      expect end.on_floor().distance_to(pose.at) == 0.0
      expect (end - block.center - block.up).length() < 0.05

      // An outlet is 85 cm high. A hop of 7 cm adds less than a millimeter to a taut cord.
      expect end.z.is_near(0.85, 0.07)
    }
  }
}
