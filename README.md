# geometry

This package has points, vectors, rotations, poses and affine transforms in two and three dimensions.
Each value's type names its coordinate space, so a program that mixes up two spaces doesn't compile.
A drawing program can keep page and screen positions apart with it, and a robot arm can relate its
joints to its camera. It works with floats, integers or a number type of your own.

## Mapping one space to another
Add the package with `stet add PATH/TO/THIS/FOLDER local/geometry`, and declare a type for each of
your spaces. A transform's type names its scalar, the space that it maps from, and the one that it
maps to. `a.then(b)` is the transform that applies a first and b after it, and `inverse()` maps back.

```stet
import local/geometry { Point2, Transform2, Vector2 }

type Page {}
type Window {}
type Screen {}

fn main() {
  zoom = Transform2<F64, Page, Window>.scaling(4, -4)
  place = Transform2<F64, Window, Screen>.translation(Vector2(100, 900))
  view = zoom.then(place)  // place.then(zoom) wouldn't compile.

  // view.apply_to_point(click) wouldn't compile either, since a click isn't on the page.
  click = Point2<F64, Screen>(500, 300)
  on_page = view.inverse().apply_to_point(click)
  Console.print("{on_page.x}, {on_page.y}")  // 100, 150

  // A translation moves points, and leaves vectors alone.
  drag = view.inverse().apply_to_vector(Vector2(40, 20))
  Console.print("{drag.x}, {drag.y}")  // 10, -5
}
```

For anything that only turns and shifts, use a pose, which is a rotation and then a translation. It's
applied and composed in the same way, but a chain of poses never begins to stretch, and its inverse is
never refused. demo/main.stet uses poses for a robot arm.

## The calls
The types are `Point2<T, Space>`, `Vector2<T, Space>`, `Transform2<T, From, To>` and
`Pose2<T, From, To>`, the same four ending in 3, and `Quaternion<T, From, To>`. Each call asks no more
of the scalar T than it needs. F32 and F64 have all four of these traits, and Int and i32 are `Scalar`.

| If T is | Points have | Vectors have | Transforms have |
|-|-|-|-|
| `Scalar` | `origin`, `plus`, `minus`, `vector_to`, `from_origin`, `squared_distance_to`, `lerp` | `zero`, `unit_x` and so on, `plus`, `minus`, `negated`, `times`, `dot`, `cross`, `squared_length`, `lerp`, `perpendicular` (2D) | `identity`, `translation`, `scaling`, `apply_to_point`, `apply_to_vector`, `then`, `translated`, `determinant` |
| `Field` | | | `inverse`\* |
| `SquareRoot` | `distance_to` | `length`, `normalized`\* | |
| `Trigonometry` | | `angle_to`\* (2D, with `Field`) | `rotation` (2D) |
| The last two | | `angle_to`\* (3D) | |

| If T is | Quaternions have | Poses have |
|-|-|-|
| `Scalar` | `identity`, `apply_to_point`, `apply_to_vector`, `inverse`, `to_transform` | The same, `position`, `x_axis` (2D), `rotation` (3D), `Pose3(rotation, position)` |
| `Field` | `then`, `from_unit_parts`\* | `then`, `from_transform`\* (2D) |
| `SquareRoot` | `from_parts`\*, `axis`\* | `from_transform`\* (3D) |
| `Trigonometry` | `from_roll_pitch_yaw`\* (with `Field`) | `heading` (2D), and with `Field`, `Pose2(heading, position)`\* and `blend`\* (2D) |
| The last two | `from_axis_angle`\*, `angle`, `slerp`\*, `roll_pitch_yaw` | `blend`\* (3D) |

A call with a * can fail with a `Refusal`. That's `:singular`, `:zero_length`, `:not_unit`,
`:not_rigid`, or `:out_of_range` for a number that isn't finite or an answer that T can't hold. Other
calls just do T's arithmetic, so a NaN passes through them, and an integer that overflows panics.

- Axes are right-handed, and angles are in radians. A positive angle turns x toward y, which looks
  clockwise on a screen whose y goes down.
- A transform stores its matrix's columns in `x_axis`, `y_axis`, `z_axis` (3D) and `origin`. A
  quaternion stores `w`, `x`, `y` and `z`, with a length of 1. A pose's `position` is where the first
  space's origin lands. `==` is exact.
- `retag<Screen>()` or `retag<Page, Screen>()` keeps a value's numbers and changes its spaces. A
  constructor also takes your word, so `identity()` between two spaces says that they coincide.
- `normalized` takes any finite vector but zero.
- `inverse` refuses a transform that its own rounding can't tell from a singular one. So scaling by
  1e-200 inverts, and squeezing an oblique axis to 1e-16 of the others usually doesn't. With an exact
  T, only a determinant of zero is refused.
- `slerp` turns at a steady speed, the shorter way round. A pose's `blend` does that too, moves the
  position as `lerp` does, and carries on outside 0 to 1.
- Roll, pitch and yaw turn about the fixed x, y and z axes, in that order. The pitch is read from
  -pi/2 to pi/2, and the others from -pi to pi. Where rounding can't tell the pitch from either end,
  the roll is 0 and the yaw takes the whole turn.
- `from_transform(transform, tolerance)` accepts a transform that doesn't mirror, if each axis's
  squared length is within the tolerance of 1, and each two axes' dot product is within it of 0. Any
  other is `:not_rigid`. But first, a tolerance that isn't from 0 to 1/8, or a number that isn't
  finite, is `:out_of_range`. It keeps the position exactly, and each entry of the axes to within four
  tolerances, apart from rounding. With exact fractions, this is how to turn a `Pose2`.

## Other scalars
To bring your own scalar, implement the traits that you need. scalar.stet describes them, and
tests/scalars.tests has exact fractions and fixed point to copy.

Mixing two scalars doesn't compile. Every type has `converted`, which takes the conversion for one
number and keeps the spaces, as in `pose.converted(F64)` or `point.converted(x => Int(x.round()))`.

- Points, vectors and transforms go between any two scalars, and are never refused. Each number is
  exactly what your conversion gives, and so is a pose's position.
- Quaternions and poses go to any `Field`, and turn as before, to within the coarser scalar's
  rounding. A rotation is adjusted to be as rigid as the new scalar allows. In fractions that can take
  hundreds of digits, so they need integers of any size.
- A rotation's conversion should only round, so to change a pose's units, set its `position`. A
  quaternion or a pose is `:out_of_range` if a converted number isn't finite. Otherwise it's
  `:not_unit` if the conversion moves 1 by more than 16 of the new scalar's rounding errors, or leaves
  the rotation's squared length more than 1/2 from 1.

## Limits
- A flattening can be lost to rounding, since `inverse` only sees the numbers. A turn of 30 degrees,
  `scaling(1, 0)`, and turns of 10 and 80 degrees look like a very thin scale, which is inverted, with
  entries near 1e17. After a flattening onto an oblique line, one turn can be enough. If a step may be
  singular, invert it before you compose it.
- A singular transform may be inverted once it's converted to a finer scalar.
- An invertible transform may be refused as singular in floats, if it has very different units on both
  sides of a turn.
- Applying or composing transforms, and blending positions, need room in T for each product and
  partial sum, even if the answer fits. So does turning a vector whose length T can't hold.
- Two aliases of one type are one space. `type Page = Int` and `type Screen = Int` can be mixed, so
  write `type Page {}`.

NOTES.md has the finer rules.

## What's proved
The proofs are for F64, unless they say otherwise. Those for Int cover the calls that don't overflow.
Nothing is proved for fixed point or fractions. proved.stet says where to find each claim.

**Composing and translating**
- A composed transform gives what its parts give in turn. That's exact with Int. With F64, each
  coordinate is within 1e-5, if the axes' entries are within ±10, and the input's coordinates and any
  translations that move it are within ±1,000,000.
- A translation adds its offset to a point and leaves a vector as it was, with Int or finite F64s.

**Inverting and normalizing**
- A transform is inverted if each row's largest entry is from 1e-9 to 1e9 in size, the determinant is
  at least a thousandth of their product in size, and the translation is within ±1e30. Then
  `t.then(t.inverse())` has axes within 1e-8 of the identity's, and an origin of exactly zero.
- A matrix with a column or a row of zeros is refused. In 2D so is every determinant of zero, if each
  entry is zero or from 1e-9 to 1e9 in size.
- `inverse` never panics. That its answer is finite is checked on every call.
- `normalized` never panics, and is refused just when the vector is zero or isn't finite.
- `normalized` and `from_parts` give a squared length within 1e-14 of 1. To within 1e-15, they point
  the same way as the input divided by its largest number, and as the input itself if that number is
  from 1e-20 to 1e20 in size.

**Rotations and poses**
- With Int, applying a quaternion is the textbook's rotation matrix, and the product applies its parts
  in turn. Apart from scaling by the quaternion's squared length, nothing is stretched or mirrored,
  and the inverse undoes it.
- A quaternion, or a plane pose's x axis, is made with a squared length within 1e-13 of 1, and keeps
  that through any chain of `then`, `inverse`, `slerp`, `blend` and `retag`. Where angles come into
  it, the proof supposes that sin² + cos² is within 1e-14 of 1, which is only tested.
- Such a quaternion or pose doesn't mirror, and keeps the squared length of a vector whose coordinates
  are within ±1 to within 1e-11. A plane `rotation` does the same to within 1e-13.
- For coordinates and positions within ±1, composing is applying in turn, and an inverse brings each
  coordinate back. Quaternions compose to within 1e-10, and invert to within 1e-11. For poses, both
  are 1e-9, or 1e-11 in the plane.
- A pose gives exactly what its transform gives.
- `from_transform` accepts and refuses just as described above, in terms of the package's own
  `squared_length`, `dot` and `determinant`. It never panics, and keeps the position exactly.

**Converting**
- From F64 to F32, each number of a point, a vector or a transform is exactly what your conversion
  gives. From F64 to F64, a quaternion or a pose refuses any that moves 1 by more than 16 epsilons.
- The rest is about `converted(F32)` and `converted(F64)`. A finite point, vector or transform that
  goes from F32 to F64 and back equals the original. A quaternion or a pose that goes from F32 to
  F64 is as rigid as one that's made there.
- A quaternion isn't refused, and each part moves by at most 2e-6 going to F64, or 1e-7 going to F32.
  If a pose's position and an F32 point are within ±1, the pose isn't refused, and puts each
  coordinate within 1e-4 of where the original does, or 1e-5 in the plane. From F32, these suppose
  that the rotation's squared length is within 3e-6 of 1, which is only tested.

## What's only tested
- Mixing spaces or scalars doesn't compile, and nor does setting a quaternion's parts or a plane
  pose's axis (test/misuse.sh). Tags take no room.
- An inverse undoes its transform outside the proved range, in the other order, and with other
  scalars. With floats, the error is within 16 epsilons times the ratio of the largest stretch to the
  smallest, for points and translations of about the unit size.
- Other singular transforms are refused, including a scale of zero between two turns or reflections.
  If a longer chain's flattening is inverted in F64, that inverse is at least 1e14 in size, and right
  for the rounded numbers to within an eighth of that.
- F32's directions and rotations keep a length of 1, and its poses compose and invert up to rounding.
  With fractions, poses and inverses are exact.
- A rotation turns a vector to within 16 rounding errors for each unit of its length, up to 3.4e38 in
  F32 and 32,000 in 16.16.
- Reading roll, pitch and yaw gives angles that are in range, and that make the rotation again to
  within 32 epsilons of a radian, at any pitch.
- Between any two of F32, F64, 16.16 and fractions, a converted pose is rigid, has exactly the
  converted position, and puts a point within 20 of the coarser scalar's rounding errors, for
  coordinates within ±1. Infinities, NaNs and -0 come back from F64.
- Everything else is only tested too. That includes the arithmetic of points and vectors, lengths and
  angles, `scaling`, `translated`, a plane's `determinant`, which rotation each call makes, that a
  pose puts the origin at its `position`, the other refusals, and all other rounding.

## Fixed point
A scalar is treated as fixed point if its `rounding_error` is above zero at 0, and no larger at 1.
That's its step. A format such as 2.14 has 2 bits before its point and 14 after. The scalar doesn't
have to say where its range ends, and it may panic, saturate or wrap when it overflows. Nothing in
this section is proved. The tests try scalars of all three kinds.

- A direction is found at any size. A quaternion or a pose turns any vector whose length T holds with
  room for rounding, which in 16.16 includes 32,000. In 16.16, a long chain of plane poses doesn't
  stretch, and roll, pitch and yaw make their rotation again to within 32 steps.
- In 16.16, or with that step and more bits, `length` and `distance_to` are within 8 steps, and zero
  only for a zero vector. An answer that T can't hold, which in 16.16 is 32,768 or more, overflows as T
  does. From 90.5 up they're far slower, so a `squared_length` that fits is the quicker way to
  compare. A type with fewer bits before its point than after, such as 8.24, also has to hold the
  length's square.
- Each entry of an inverse's axes is the exact one to the nearest step, and its origin is what those
  entries give. Only the answer has to fit. One that doesn't is `:out_of_range`, or a panic if T
  panics. Inverting allocates and takes a few microseconds, so keep an inverse that you'll need again.
- A transform is singular if four steps in one entry would flatten it, or two in each, even if its
  inverse would fit. So a coarse type such as 26.6 may refuse one that's invertible.
- In a motion sensor's 2.14, 2.30 and 3.29, lengths, directions and plane poses are within 8 steps,
  and quaternions and 3D poses within 32, if every input, position and answer has a length of 1 or
  less.
- A call that takes or gives an angle needs room for pi and for that angle, and a blend for the whole
  turn times its fraction. Without it, they overflow as T does. So 3.29 is wide enough to blend
  from 0 to 1, but 2.14 and 2.30 aren't.
- A position that's too large isn't refused when a pose is converted. It overflows as your conversion
  does.
