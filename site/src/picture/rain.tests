import ../page { camera_of, color_of }
import ./watching { Viewer }

// Looks on the page's canvas where 20 streaks would be falling, and counts those that are there.
pub fn streaks_seen(viewer: Viewer) -> Int {
  camera = camera_of(viewer.tab)
  courses = List.filled_by(streaks, streak => course_of(streak, viewer.show.now, camera))
  courses.filter(((_, share)) => share < 0.5)[..20].count(((target, share)) => {
    color =
      color_of(viewer.tab, target + Place { x: 0.15, z: 1.0 } * (900.0 * (0.5 - share) + 22.0))

    // A streak is a deeper blue than the gloom, but can still be seen through.
    90 < color.a < 230 and color.b > color.r + 80
  })
}
