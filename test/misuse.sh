#!/bin/sh
# Builds small programs that mix spaces or scalars, or forge a rotation, and expects the compiler
# to refuse each for the right reason.
set -e

mkdir -p tmp
program=tmp/misuse.stet
trap 'rm -f tmp/misuse tmp/misuse.stet tmp/misuse.log' EXIT

# Builds a program from the given statements. A value's name begins with its spaces.
build() {
  cat > $program <<END
import geometry {
  Point2, Point3, Pose2, Pose3, Quaternion, Transform2, Transform3, Vector2, Vector3,
}

type Page {}
type Screen {}

const page_point2 = Point2<F64, Page> { x: 1, y: 2 }
const screen_point2 = Point2<F64, Screen> { x: 1, y: 2 }
const page_vector2 = Vector2<F64, Page> { x: 1, y: 2 }
const screen_vector2 = Vector2<F64, Screen> { x: 1, y: 2 }
const page_point3 = Point3<F64, Page> { x: 1, y: 2, z: 3 }
const screen_point3 = Point3<F64, Screen> { x: 1, y: 2, z: 3 }
const page_vector3 = Vector3<F64, Page> { x: 1, y: 2, z: 3 }
const screen_vector3 = Vector3<F64, Screen> { x: 1, y: 2, z: 3 }
const page_to_screen2 = Transform2<F64, Page, Screen>.identity()
const screen_to_page2 = Transform2<F64, Screen, Page>.identity()
const page_to_screen3 = Transform3<F64, Page, Screen>.identity()
const screen_to_page3 = Transform3<F64, Screen, Page>.identity()
const page_to_screen_turn = Quaternion<F64, Page, Screen>.identity()
const screen_to_page_turn = Quaternion<F64, Screen, Page>.identity()
const page_to_screen_pose2 = Pose2<F64, Page, Screen>.identity()
const screen_to_page_pose2 = Pose2<F64, Screen, Page>.identity()
const page_to_screen_pose3 = Pose3<F64, Page, Screen>.identity()
const screen_to_page_pose3 = Pose3<F64, Screen, Page>.identity()

fn main() {
$1
}
END
  stet build $program --dev -o tmp/misuse > tmp/misuse.log 2>&1
}

# Takes the error codes that are expected, and statements that must be refused with one of them.
refused() {
  if build "  $2"; then
    echo "this compiled: $2"
    exit 1
  fi

  if ! grep -Eq "error: ($1):" tmp/misuse.log; then
    echo "this was refused for the wrong reason: $2"
    cat tmp/misuse.log
    exit 1
  fi
}

# Takes an expression with a ? in it, a value that fits there, and one that doesn't. The one that
# fits is built at the end, to show that nothing else is wrong with the expression.
allowed=""
fits_only() {
  allowed="$allowed  _ = ${1%%\?*}$2${1#*\?}
"
  refused 'type-mismatch|not-comparable' "_ = ${1%%\?*}$3${1#*\?}"
}

for n in 2 3; do
  for method in plus minus dot cross angle_to; do
    fits_only "page_vector$n.$method(?)" page_vector$n screen_vector$n
  done

  for method in plus minus; do
    fits_only "page_point$n.$method(?)" page_vector$n screen_vector$n
    fits_only "page_point$n.$method(?)" page_vector$n page_point$n
  done

  for method in vector_to distance_to squared_distance_to; do
    fits_only "page_point$n.$method(?)" page_point$n screen_point$n
  done

  fits_only "page_point$n.lerp(?, 0.5)" page_point$n screen_point$n
  fits_only "page_vector$n.lerp(?, 0.5)" page_vector$n screen_vector$n
  fits_only "page_point$n == ?" "screen_point$n.retag<Page>()" screen_point$n
  fits_only "page_vector$n == ?" "page_point$n.from_origin()" "screen_point$n.from_origin()"

  # What comes out keeps its space too.
  for call in "normalized()" "negated()" "times(2)" "plus(page_vector$n)"; do
    fits_only "page_vector$n.$call == ?" page_vector$n screen_vector$n
  done

  fits_only "page_point$n.vector_to(page_point$n) == ?" page_vector$n screen_vector$n
  fits_only "page_point$n.plus(page_vector$n) == ?" page_point$n screen_point$n

  fits_only "page_to_screen$n.apply_to_point(?)" page_point$n screen_point$n
  fits_only "page_to_screen$n.apply_to_vector(?)" page_vector$n page_point$n
  fits_only "page_to_screen$n.apply_to_point(?)" page_point$n page_vector$n
  fits_only "page_to_screen$n.apply_to_vector(?)" page_vector$n screen_vector$n
  fits_only "page_to_screen$n.apply_to_point(page_point$n) == ?" screen_point$n page_point$n
  fits_only "page_to_screen$n.apply_to_vector(page_vector$n) == ?" screen_vector$n page_vector$n
  fits_only "page_to_screen$n.then(?)" screen_to_page$n page_to_screen$n
  fits_only "page_to_screen$n.then(screen_to_page$n).apply_to_point(?)" page_point$n screen_point$n
  fits_only "page_to_screen$n.then(screen_to_page$n).origin == ?" page_point$n screen_point$n
  fits_only "Transform$n<F64, Page, Screen>.translation(?)" screen_vector$n page_vector$n
  fits_only "page_to_screen$n.translated(?)" screen_vector$n page_vector$n
  fits_only "page_to_screen$n.inverse().apply_to_point(?)" screen_point$n page_point$n
  fits_only "page_to_screen$n.inverse().origin == ?" page_point$n screen_point$n
done

fits_only "page_to_screen_turn.apply_to_point(?)" page_point3 screen_point3
fits_only "page_to_screen_turn.apply_to_vector(?)" page_vector3 screen_vector3
fits_only "page_to_screen_turn.apply_to_vector(page_vector3) == ?" screen_vector3 page_vector3
fits_only "page_to_screen_turn.apply_to_point(page_point3) == ?" screen_point3 page_point3
fits_only "page_to_screen_turn.axis() == ?" page_vector3 screen_vector3
fits_only "page_to_screen_turn.then(screen_to_page_turn).apply_to_point(page_point3) == ?" \
  page_point3 screen_point3
fits_only "page_to_screen_turn.then(?)" screen_to_page_turn page_to_screen_turn
fits_only "page_to_screen_turn.slerp(?, 0.5)" page_to_screen_turn screen_to_page_turn
fits_only "page_to_screen_turn.inverse() == ?" screen_to_page_turn page_to_screen_turn
fits_only "page_to_screen_turn.to_transform().then(?)" screen_to_page3 page_to_screen3
fits_only "Quaternion<F64, Page, Screen>.from_axis_angle(?, 1)" page_vector3 screen_vector3

# A user can read a quaternion's parts. One who could set any of them could make it stretch.
for part in w x y z; do
  allowed="$allowed  _ = page_to_screen_turn.$part
"
  refused private-field "var turn = page_to_screen_turn; turn.$part = 2; _ = turn"
done

refused private-field "_ = Quaternion<F64, Page, Screen> { w: 2, x: 0, y: 0, z: 0 }"
refused private-field "_ = Quaternion { ..page_to_screen_turn, w: 2 }"

# Nor can they call the helpers that leave the length unchecked.
refused not-public "_ = Quaternion<F64, Page, Screen>.joined(2, page_vector3)"
refused not-public "_ = Quaternion<F64, Page, Screen>.about(page_vector3, 1)"
refused not-public "_ = page_to_screen_turn.raw_then(screen_to_page_turn)"

for n in 2 3; do
  pose=page_to_screen_pose$n
  back=screen_to_page_pose$n
  fits_only "$pose.apply_to_point(?)" page_point$n screen_point$n
  fits_only "$pose.apply_to_point(?)" page_point$n page_vector$n
  fits_only "$pose.apply_to_vector(?)" page_vector$n screen_vector$n
  fits_only "$pose.apply_to_point(page_point$n) == ?" screen_point$n page_point$n
  fits_only "$pose.apply_to_vector(page_vector$n) == ?" screen_vector$n page_vector$n
  fits_only "$pose.position == ?" screen_point$n page_point$n
  fits_only "$pose.then($back).position == ?" page_point$n screen_point$n
  fits_only "$pose.blend(?, 0.5)" $pose $back
  fits_only "$pose.inverse() == ?" $back $pose
  fits_only "$pose.to_transform() == ?" page_to_screen$n screen_to_page$n
  fits_only "$pose == ?" "$back.retag<Page, Screen>()" $back

  # This chain's middle link can't be left out.
  fits_only "$pose?.then($back.inverse())" ".then($back)" ""
done

fits_only "Pose2<F64, Page, Screen>(1, ?)" screen_point2 page_point2
fits_only "Pose3<F64, Page, Screen>(page_to_screen_turn, ?)" screen_point3 page_point3
fits_only "Pose3<F64, Page, Screen>(?, screen_point3)" page_to_screen_turn screen_to_page_turn

# A pose's rotation is as well protected as a quaternion is.
refused private-field "var pose = page_to_screen_pose3; pose.rotation.w = 2; _ = pose"
refused private-field "var pose = page_to_screen_pose2; pose.x_axis = screen_vector2; _ = pose"
refused private-field "var pose = page_to_screen_pose2; pose.x_axis.x = 2; _ = pose"
refused private-field "_ = Pose2 { ..page_to_screen_pose2, x_axis: screen_vector2 }"
refused private-field \
  "_ = Pose2<F64, Page, Screen> { x_axis: screen_vector2, position: screen_point2 }"

# Converting keeps a value's spaces, and two scalars don't mix without it.
for n in 2 3; do
  for kind in point vector; do
    fits_only "page_to_screen$n.converted(F32).apply_to_$kind(?)" \
      "page_$kind$n.converted(F32)" page_$kind$n
    fits_only "screen_to_page$n.apply_to_$kind(?.converted(F64))" screen_$kind$n page_$kind$n
  done

  fits_only "page_to_screen$n.converted(F64) == ?" page_to_screen$n screen_to_page$n

  pose=page_to_screen_pose$n
  fits_only "$pose.blend(?.converted(F64), 0.5)" $pose screen_to_page_pose$n
  fits_only "$pose.apply_to_point(Point$n<F32, Page>.origin()?)" ".converted(F64)" ""
done

fits_only "page_to_screen_turn.converted(F64) == ?" page_to_screen_turn screen_to_page_turn

if ! build "$allowed"; then
  cat tmp/misuse.log
  exit 1
fi
