// Two small uses of the package: a drawing program's view, and a robot arm that's watched by a
// camera.
import geometry { Point2, Point3, Pose3, Quaternion, Transform2, Vector2, Vector3 }

type Page {}    // Millimeters, with y going up.
type Screen {}  // Pixels, with y going down.

fn show_drawing() {
  view = Transform2<F64, Page, Screen>.scaling(4, -4).translated(Vector2(100, 900))
  corner = view.apply_to_point(Point2(20, 50))
  Console.print("The shape's corner is drawn at pixel ({corner.x}, {corner.y}).")

  // A click is a point, and a drag is a vector, which doesn't depend on where the page sits.
  to_page = view.inverse()
  click = to_page.apply_to_point(Point2(500, 300))
  drag = to_page.apply_to_vector(Vector2(40, 20))
  Console.print(
    "The click is at ({click.x}, {click.y}) mm, and the drag is ({drag.x}, {drag.y}) mm."
  )
}

type Base {}
type UpperArm {}
type Forearm {}
type Camera {}

fn show_arm() {
  // The shoulder swings about the vertical, and the elbow stays bent.
  mount = Point3<F64, Base>(0, 0, 0.5)
  swing = Quaternion<F64, UpperArm, Base>.from_axis_angle(Vector3.unit_z(), 90.0.to_radians())
  parked = Pose3<F64, UpperArm, Base>(Quaternion.identity(), mount)
  reaching = Pose3(swing, mount)
  bend = Quaternion<F64, Forearm, UpperArm>.from_axis_angle(Vector3.unit_y(), 30.0.to_radians())
  elbow = Pose3(bend, Point3<F64, UpperArm>(0.4, 0, 0))
  fingertip = Point3<F64, Forearm>(0.3, 0, 0)

  // The camera hangs two meters up, and looks down.
  downward = Quaternion<F64, Camera, Base>.from_axis_angle(Vector3.unit_x(), 180.0.to_radians())
  base_to_camera = Pose3(downward, Point3<F64, Base>(-0.1, -0.1, 2)).inverse()

  for percent in [0, 50, 100] {
    shoulder = parked.blend(reaching, F64(percent) / 100)

    // Leaving out a link, or swapping two, wouldn't compile.
    seen = elbow.then(shoulder).then(base_to_camera).apply_to_point(fingertip)
    place = [seen.x, seen.y, seen.z].map(meters => meters.to_fixed(3)).join(", ")
    Console.print("At {percent}% of its swing, the camera sees the fingertip at ({place}) m.")
  }
}

fn main() {
  show_drawing()
  show_arm()
}
