import ./watching { Viewer }

// Looks on the page's canvas where 20 streaks would be falling, and counts those that are there.
pub fn streaks_seen(viewer: Viewer) -> Int {
  courses = List.filled_by(streaks, streak => course_of(streak, viewer.show.now, viewer.camera))
  courses.filter(((_, share)) => share < 0.5)[..20].count(((target, share)) => {
    color = viewer.color_of(target + Place { x: 0.15, z: 1.0 } * (900.0 * (0.5 - share) + 22.0))

    // A streak is a deeper blue than the gloom, but can still be seen through.
    90 < color.a < 230 and color.b > color.r + 80
  })
}
