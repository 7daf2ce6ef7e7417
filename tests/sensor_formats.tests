// Rotations in the formats that motion sensors use. 2.14 and 2.30 can't hold 2, and 3.29 can't
// hold 4.
import geometry { Point2, Point3, Pose2, Pose3, Transform3, Vector2, Vector3 }
import math { pi }
import random { Rng }
import ./formats { Format, Number, Panicking, Saturating, Split, Wrapping }
import ./samples { number, turn_or_corner }
import ./shapes { Affine2, Affine3, Page, Rigid2, Rigid3, Turn, coordinates, numbers3, parts }

fn vector<F: Format>(x: F64, y: F64, z: F64) -> Vector3<Number<F>, Page> {
  Vector3(Number(x), Number(y), Number(z))
}

fn check_near<F: Format>(numbers: [Number<F>], expected: [F64], allowed: F64) {
  for at, number in numbers { expect number.float().is_near(expected[at], allowed) }
}

fn check_examples<F: Format>(allowed: F64) {
  half = Number<F>(0.5)
  cycle = Turn<Number<F>>.from_parts(half, half, half, half)
  check_near(parts(cycle), [0.5; 4], allowed)
  check_near(coordinates(cycle.apply_to_vector(vector(0.25, 0, 0))), [0, 0.25, 0], allowed)
  check_near(coordinates(vector<F>(0.5, 0.5, 0.5).normalized()), [1 / 3.0.sqrt(); 3], allowed)
  check_near([vector<F>(0.1, 0.1, 0.1).length()], [0.03.sqrt()], allowed)

  identity = Turn<Number<F>>.identity()
  expect identity.then(identity) == identity
  expect Turn<F64>.identity().converted(Number<F>.new) == identity
  expect Rigid3<Number<F>>.from_transform(Transform3.identity(), Number(0.01))
    == Rigid3<Number<F>>.identity()
}

fn check_chain<F: Format>(allowed: F64, drift: F64) {
  step = Turn<Number<F>>.from_parts(Number(0.9), Number(0.1), Number(0.2), Number(0.3))
  var chain = step
  for _ in 1..31 { chain = chain.then(step) }
  sign = F64(chain.w.steps.sign())
  check_near(
    parts(chain),
    [0.938568, -0.092230, -0.184460, -0.276691].map(part => sign * part),
    drift,
  )
  check_near([chain.apply_to_vector(vector(0.5, 0, 0)).length()], [0.5], allowed)
}

fn check_formats<F: Format>() {
  check_examples<Split<F, 2, 14>>(0.002)
  check_examples<Split<F, 2, 30>>(1e-7)
  check_examples<Split<F, 3, 29>>(1e-7)
  check_chain<Split<F, 2, 14>>(0.002, drift: 0.02)
  check_chain<Split<F, 2, 30>>(1e-7, drift: 1e-5)
  check_chain<Split<F, 3, 29>>(1e-7, drift: 1e-5)
}

test "rotations are right in a sensor's formats that panic" { check_formats<Panicking>() }

test "rotations are right in a sensor's formats that saturate" { check_formats<Saturating>() }

test "rotations are right in a sensor's formats that wrap" { check_formats<Wrapping>() }

// The rest are drawn, and have to agree with F64 to within a count of steps.
fn check_steps<F: Format>(numbers: [Number<F>], expected: [F64], count: F64) {
  check_near(numbers, expected, count / F64(F.steps_in_one))
}

// A vector that's up to `longest` long. Half of them lie along an axis or a diagonal.
fn short_vector(edit rng: Rng, longest: F64) -> Vector3<F64, Page> {
  turn = turn_or_corner(edit rng)
  direction = turn.axis() catch :zero_length { Vector3<F64, Page>.unit_x() }
  direction.times(if rng.below(2) == 0 { longest } else { longest * rng.float() })
}

fn check_lengths<F: Format>(edit rng: Rng) {
  solid = short_vector(edit rng, 1.0.ldexp(-rng.below(4) * rng.below(4))).converted(Number<F>.new)
  exact = solid.converted(Number<F>.float)
  check_steps([solid.length()], [exact.length()], 8)
  if exact.length() > 0 {
    unit = exact.normalized()
    check_steps(coordinates(solid.normalized()), [unit.x, unit.y, unit.z], 8)
  }

  flat = Vector2<Number<F>, Page>(solid.x, solid.y)
  length = exact.x.hypot(exact.y)
  check_steps([flat.length()], [length], 8)
  if length > 0 {
    check_steps([flat.normalized().x, flat.normalized().y], [exact.x / length, exact.y / length], 8)
  }
}

fn check_solid<F: Format>(pose: Rigid3<Number<F>>, exact: Rigid3<F64>) {
  check_steps(numbers3(pose.to_transform()), numbers3(exact.to_transform()), 32)
}

fn solid_pose(edit rng: Rng) -> Rigid3<F64> {
  Pose3(turn_or_corner(edit rng), Point3<F64, Page>.origin().plus(short_vector(edit rng, 0.5)))
}

fn check_solid_poses<F: Format>(edit rng: Rng) {
  (first, second) = (solid_pose(edit rng), solid_pose(edit rng))
  pose = first.converted(Number<F>.new)
  check_solid(pose, first)
  check_solid(pose.inverse(), first.inverse())
  check_solid(pose.then(second.converted(Number<F>.new)), first.then(second))
  check_solid(
    Pose3.from_transform(first.to_transform().converted(Number<F>.new), Number(0.01)),
    first,
  )

  [w, x, y, z] = parts(pose.rotation)
  check_solid(Pose3(Turn<Number<F>>.from_parts(w, x, y, z), pose.position), first)
  check_solid(Pose3(Turn<Number<F>>.from_unit_parts(w, x, y, z), pose.position), first)

  start = short_vector(edit rng, 1)
  end = first.apply_to_vector(start)
  check_steps(
    coordinates(pose.apply_to_vector(start.converted(Number<F>.new))),
    [end.x, end.y, end.z],
    16,
  )

  // From a coarser scalar, the length has to be restored.
  coarse = first.converted(Number<Split<F, 2, 6>>.new)
  fine = coarse.converted(entry => Number<F>(entry.float()))
  rough = parts(coarse.rotation).map(part => part.float())
  restored = Turn<F64>.from_parts(rough[0], rough[1], rough[2], rough[3])
  check_solid(fine, Pose3(restored, coarse.position.converted(entry => entry.float())))
}

fn check_flat<F: Format>(pose: Rigid2<Number<F>>, e: Rigid2<F64>) {
  numbers = [pose.x_axis.x, pose.x_axis.y, pose.position.x, pose.position.y]
  check_steps(numbers, [e.x_axis.x, e.x_axis.y, e.position.x, e.position.y], 8)
}

fn flat_pose(edit rng: Rng) -> Rigid2<F64> {
  heading = if rng.below(2) == 0 { F64(rng.below(8)) * pi / 4 } else { pi * number<F64>(edit rng) }
  offset = short_vector(edit rng, 0.5)
  Pose2(heading, Point2(offset.x, offset.y))
}

fn check_flat_poses<F: Format>(edit rng: Rng) {
  (first, second) = (flat_pose(edit rng), flat_pose(edit rng))
  pose = first.converted(Number<F>.new)
  check_flat(pose, first)
  check_flat(pose.inverse(), first.inverse())
  check_flat(pose.then(second.converted(Number<F>.new)), first.then(second))
  check_flat(Pose2.from_transform(pose.to_transform(), Number(0.01)), first)

  coarse = first.converted(Number<Split<F, 2, 6>>.new)
  fine = coarse.converted(entry => Number<F>(entry.float()))
  heading = coarse.x_axis.y.float().atan2(coarse.x_axis.x.float())
  check_flat(fine, Pose2(heading, coarse.position.converted(entry => entry.float())))
}

fn looked_up<F: Format>(pairs: [(F64, Number<F>)], key: F64) -> Number<F> {
  pair = pairs.first_where(((given, _)) => given == key) else panic("the key is listed")
  pair.1
}

// Numbers of any size have to be judged as in F64, and mustn't overflow and pass for good ones.
fn check_refusals<F: Format>(edit rng: Rng) {
  sizes = List.filled_by(4, _ => F64(rng.below(31) - 15) / 8)
  [w, x, y, z] = sizes.map(Number<F>.new) else panic("four were drawn")
  squared = sizes.map(size => size * size).sum()
  if squared != 1 {
    expect Turn<Number<F>>.from_unit_parts(w, x, y, z) fails :not_unit
  }

  if (squared - 1).abs() > 0.5 {
    turn = Turn<F64>.from_parts(1, 2, 4, 10)
    spoiled = [(turn.w, w), (turn.x, x), (turn.y, y), (turn.z, z), (1.0, Number<F>(1))]
    expect turn.converted(part => looked_up(spoiled, part)) fails :not_unit
  }

  eighth = Number<F>(0.125)
  if (sizes[..3].map(size => size * size).sum() - 1).abs() > 0.125 {
    solid = Affine3<Number<F>> { ..Affine3<Number<F>>.identity(), y_axis: Vector3(w, x, y) }
    expect Rigid3<Number<F>>.from_transform(solid, eighth) fails :not_rigid
  }

  x_axis = Vector2<Number<F>, Page>(w, x)
  flat = Affine2<Number<F>> { x_axis, y_axis: x_axis.perpendicular(), origin: Point2.origin() }
  if (sizes[..2].map(size => size * size).sum() - 1).abs() > 0.125 {
    expect Rigid2<Number<F>>.from_transform(flat, eighth) fails :not_rigid
  }

  if not (0 <= sizes[0] <= 0.125) {
    expect Rigid2<Number<F>>.from_transform(flat, w) fails :out_of_range
  }
}

type Topic = lengths | flat_poses | solid_poses | refusals

fn check_topic<F: Format>(edit rng: Rng, topic: Topic) {
  match topic {
    :lengths => check_lengths<F>(edit rng)
    :flat_poses => check_flat_poses<F>(edit rng)
    :solid_poses => check_solid_poses<F>(edit rng)
    :refusals => check_refusals<F>(edit rng)
  }
}

fn check_splits<F: Format>(edit rng: Rng, topic: Topic) {
  check_topic<Split<F, 2, 14>>(edit rng, topic)
  check_topic<Split<F, 2, 30>>(edit rng, topic)
  check_topic<Split<F, 3, 29>>(edit rng, topic)
}

fn check_everywhere(seed: u64, topic: Topic) {
  var rng = random.new(seed)
  for _ in 0..5 {
    check_splits<Panicking>(edit rng, topic)
    check_splits<Saturating>(edit rng, topic)
    check_splits<Wrapping>(edit rng, topic)
  }
}

test "a length of up to 1, and its direction, are right in each format" (seed: u64) {
  check_everywhere(seed, :lengths)
}

test "so is a plane pose" (seed: u64) { check_everywhere(seed, :flat_poses) }

test "so are a quaternion and its pose" (seed: u64) { check_everywhere(seed, :solid_poses) }

test "what isn't a rotation is refused in each format" (seed: u64) {
  check_everywhere(seed, :refusals)
}

// 3.29 holds pi, which is all the room that these need.
type Roomy = Split<Panicking, 3, 29>

test "angles and blends are right in 3.29" (seed: u64) {
  var rng = random.new(seed)
  first = solid_pose(edit rng)
  pose = first.converted(Number<Roomy>.new)
  check_steps([pose.rotation.angle()], [first.rotation.angle()], 16)

  angles = pose.rotation.roll_pitch_yaw()
  remade = Turn<Number<Roomy>>.from_roll_pitch_yaw(angles.roll, angles.pitch, angles.yaw)
  check_solid(Pose3(remade, pose.position), first)

  second = solid_pose(edit rng)
  check_solid(pose.blend(second.converted(Number<Roomy>.new), Number(1)), second)

  (start, end) = (flat_pose(edit rng), flat_pose(edit rng))
  check_flat(
    start.converted(Number<Roomy>.new).blend(end.converted(Number<Roomy>.new), Number(1)),
    end,
  )
}
