# geometry

Points, vectors, quaternions, rigid poses and affine transforms in two and three dimensions. They're
generic over their scalar, and tagged so that mixing coordinate spaces doesn't compile.

Add it to a program with `stet add PATH/TO/THIS/FOLDER local/geometry`, and declare a type for each
of your spaces.

```stet
import local/geometry { Point2, Transform2, Vector2 }

type Page {}
type Screen {}

fn main() {
  view = Transform2<F64, Page, Screen>.scaling(4, -4).translated(Vector2(100, 900))
  click = Point2<F64, Screen>(500, 300)

  // view.apply_to_point(click) wouldn't compile, since a click isn't on the page.
  on_page = view.inverse().apply_to_point(click)
  Console.print("{on_page.x}, {on_page.y}")  // 100, 150
}
```

demo/main.stet goes on to relate a robot arm's joints to its camera, with poses.

## Types and scalars
The types are `Point2<T, Space>`, `Vector2<T, Space>`, `Transform2<T, From, To>` and
`Pose2<T, From, To>`, the same four ending in 3, and `Quaternion<T, From, To>`. Each operation asks no
more of the scalar T than it needs.

| If T is | Points have | Vectors have | Transforms have | Quaternions have |
|-|-|-|-|-|
| `Scalar` | `origin`, `plus` and `minus` a vector, `vector_to`, `from_origin`, `squared_distance_to`, `lerp` | `zero`, `unit_x` and so on, `plus`, `minus`, `negated`, `times`, `dot`, `cross`, `squared_length`, `lerp`, `perpendicular` (2D) | `identity`, `translation`, `scaling`, `apply_to_point`, `apply_to_vector`, `then`, `translated`, `determinant` | `identity`, `apply_to_point`, `apply_to_vector`, `inverse`, `to_transform` |
| `Field` | | | `inverse`* | `then`, `from_unit_parts`* |
| `SquareRoot` | `distance_to` | `length`, `normalized`* | | `from_parts`\*, `axis`\* |
| `Trigonometry` | | `angle_to`* (2D, and `Field`) | `rotation` (2D) | `from_roll_pitch_yaw`* (and `Field`) |
| The last two | | `angle_to`* (3D) | | `from_axis_angle`\*, `angle`, `slerp`\*, `roll_pitch_yaw` |

A call with a * can fail with a `Refusal`: `:singular`, `:zero_length`, `:not_unit`, `:not_rigid`, or
`:out_of_range` for a number that isn't finite or an answer that T can't hold. Other calls just do
T's arithmetic, so a NaN passes through them, and an integer that overflows panics.

A T that has no infinities, such as fixed point, may panic, saturate or wrap when it overflows.
Whichever it does, a direction is found at any size, and these hold:
- **Turning.** A quaternion or a pose turns any vector whose length T holds with room for rounding.
  In 16.16, that includes 32,000.
- **A motion sensor's formats.** In 2.14, 2.30 and 3.29, lengths, directions, quaternions and poses are
  right up to rounding if every input, position and answer has a length of at most 1.
- **Inverting.** In fixed point, each entry of an inverse's axes is the exact one to the nearest step,
  and its origin is what those entries give. Only the answer has to fit. One that doesn't is
  `:out_of_range`, or a panic if T panics. It's worked out in big integers, which allocates and takes
  a few microseconds, so keep an inverse that you'll need again.

In 16.16 fixed point, or with that step and more bits, `length` and `distance_to` are within 8 steps
at any size. The limit is that T has to hold the answer, which in 16.16 means less than 32,768. A
longer one overflows as T does. From 90.5 up they're worked out a bit at a time, which is far slower,
so a `squared_length` that fits is the quicker way to compare. A type with fewer bits before its
point than after, such as 8.24, also has to hold the length's square.

F32 and F64 have all four traits, and Int and i32 are `Scalar`. To bring your own, give it a line for
each trait that you need. scalar.stet describes them, and tests/scalars.tests has exact fractions and
fixed point.

```stet
import local/geometry { Scalar, Vector2 }

data Parity { is_odd: Bool }

Parity is Scalar {
  fn zero() -> Parity { Parity { is_odd: false } }
  fn one() -> Parity { Parity { is_odd: true } }
  fn plus(self, other: Parity) -> Parity { Parity { is_odd: @is_odd != other.is_odd } }
  fn minus(self, other: Parity) -> Parity { @plus(other) }
  fn times(self, other: Parity) -> Parity { Parity { is_odd: @is_odd and other.is_odd } }
}

type Board {}

expect Vector2<Parity, Board>.unit_x().squared_length().is_odd
```

## Poses
A pose is a rotation and then a translation. Its `position` is where the first space's origin lands.
Use one for anything that only turns and shifts, since a chain of poses never begins to stretch, as a
chain of transforms does, and its inverse is never refused.

| If T is | Both poses have | `Pose2` has | `Pose3` has |
|-|-|-|-|
| `Scalar` | `identity`, `position`, `apply_to_point`, `apply_to_vector`, `inverse`, `to_transform`, `retag` | `x_axis` | `Pose3(rotation, position)`, `rotation` |
| `Field` | `then` | `from_transform`* | |
| `SquareRoot` | | | `from_transform`* |
| `Trigonometry` | | `heading`, and with `Field`, `Pose2(heading, position)`\* and `blend`\* | |
| The last two | | | `blend`* |

- **Blending.** `start.blend(end, fraction)` moves the position as `lerp` does, and turns as `slerp`
  does. It carries on outside 0 to 1.
- **From a transform.** `from_transform(transform, tolerance)` accepts one that doesn't mirror, if
  each axis's squared length is within the tolerance of 1, and each two axes' dot product is within
  it of 0. Any other is `:not_rigid`. But first, a tolerance that isn't from 0 to 1/8, or a number
  that isn't finite, is `:out_of_range`. The position is kept exactly, and each entry of the axes to
  within four tolerances, apart from rounding. With exact fractions, this is how to turn a `Pose2`.

## Converting between scalars
Every type has `converted`, which takes the conversion for a single number. It gives the same kind of
value in the new scalar, with the same spaces. Without it, mixing two scalars doesn't compile.

```stet
import local/geometry { Point2, Pose2 }

type Camera {}
type Base {}

fn main() {
  camera = Pose2<F32, Camera, Base>(0, Point2(100, 150))
  seen = Point2<F32, Camera>(0.4, -2.6)
  target = camera.converted(F64).apply_to_point(seen.converted(F64))
  cell = target.converted(number => Int(number.round()))  // It's a Point2<Int, Base>.
  Console.print("{cell.x}, {cell.y}")  // 100, 147
}
```

- **Points, vectors and transforms** go between any two scalars, and are never refused. Each number
  is exactly what your conversion gives.
- **Quaternions and poses** go from any scalar to a `Field`, and turn as before, to within the coarser
  scalar's rounding. A position is converted as a point is. A rotation's numbers are adjusted if they
  have to be, so that it's as rigid as the new scalar allows. In fractions it's exactly rigid, which
  can take hundreds of digits, so they need integers of any size.
- **Refusals.** A quaternion or a pose is `:out_of_range` if a converted number isn't finite. Fixed
  point has no infinity, so there a position that's too large overflows as your conversion does.
- **It isn't for changing units.** The conversion is given a rotation's numbers too, so it should
  only round. A quaternion or a pose is refused as `:not_unit` if the conversion doesn't take 1 to
  within 16 of the new scalar's rounding errors of 1, or leaves the rotation's squared length more
  than 1/2 from 1. `:out_of_range` comes first. To scale a pose's position, set `position`.

## Conventions
- **Handedness.** Axes are right-handed, and angles are in radians. A positive angle turns x toward
  y, which looks clockwise on a screen whose y goes down.
- **Order.** `a.then(b)` applies a first.
- **Storage.** A transform is the columns of its matrix, in the public fields `x_axis`, `y_axis`,
  `z_axis` (3D) and `origin`. A quaternion is `w`, `x`, `y` and `z`, and keeps its length at 1.
- **Tolerances.** `==` is exact. `inverse` keeps track of its own rounding, through T's
  `rounding_error`, and refuses a transform that it can't tell from a singular one. So scaling by
  1e-200 inverts, and squeezing an oblique axis to 1e-16 of the others usually doesn't. With an
  exact T, only a determinant of zero is refused. In fixed point, so is a transform that four steps in
  one entry would flatten, or two in each. `normalized` takes any finite vector but zero.
- **A flattening can be lost to rounding.** `inverse` judges the numbers that it's given, and not
  how they were made. A turn of 30 degrees, then `scaling(1, 0)`, then turns of 10 and 80 degrees
  leaves noise where a row of zeros should be. That looks just like a very thin scale, so it's
  inverted, with entries near 1e17. After a flattening onto an oblique line, one turn can be enough.
  If a step may be singular, invert it before you compose it.
- **Interpolation.** `slerp` turns at a steady speed, the shorter way round.
- **Roll, pitch and yaw.** A quaternion rolls about x, then pitches about y, then yaws about z, all
  about fixed axes. `roll_pitch_yaw()` gives a `RollPitchYaw`, whose `pitch` is from -pi/2 to pi/2,
  and whose `roll` and `yaw` are from -pi to pi. Where rounding can't tell the pitch from either end,
  the roll is 0 and the yaw takes the whole turn.
- **Changing a tag.** `point.retag<Screen>()` and `transform.retag<Page, Screen>()` keep the numbers
  and change the spaces. A constructor also takes your word for its spaces, so `identity()` between
  two of them says that they coincide.

## Limits
- Applying or composing transforms, and blending positions, need room in T for each product and
  partial sum, even if the answer fits. So does turning a vector whose length T can't hold.
- A call that takes or gives an angle needs room for pi and for that angle. A blend also needs room
  for the whole turn times its fraction. So 3.29 is wide enough from 0 to 1, but 2.14 and 2.30 aren't.
  Without the room, these calls overflow as T does.
- An invertible transform may be refused as singular in a coarse type such as 26.6, or in floats with
  very different units on both sides of a turn.
- A singular transform may be inverted once it's converted to a finer scalar, which no longer takes
  the old rounding for noise.
- Two aliases of one type are one space. `type Page = Int` and `type Screen = Int` can be mixed, so
  write `type Page {}`.

## What's proved
The proofs are for Int and F64, and for converting between F32 and F64. Those for Int cover the calls
that don't overflow. Nothing is proved for fixed point or fractions, or about converting to or from
them. The claims are in claims/, and proved.stet says which file has what.

Where a rotation is made from angles, or by `slerp` or `blend`, the proofs suppose that sin² + cos² is
within 1e-14 of 1. That's only tested.

**Composing and translating**
- With Int, applying a composed transform gives exactly what applying its parts in turn gives. With
  F64, each coordinate of the two points or vectors is within 1e-5, if the axes' entries are within
  ±10 and the input's coordinates are within ±1,000,000. For a point, the translations have to be
  within ±1,000,000 too.
- A translation adds its offset to a point and leaves a vector as it was, with Int or finite F64s.

**Inverting, with F64**
- A transform that's well clear of singular is inverted, and `t.then(t.inverse())` has axes within
  1e-8 of the identity's and an origin of exactly zero. Well clear means that each row's largest
  entry is from 1e-9 to 1e9 in size, and the determinant is at least a thousandth of their product.
  The translation has to be within ±1e30.
- A scale of zero is refused, as is any matrix with a column or a row of zeros. In 2D so is every
  determinant of zero, if each entry is zero or from 1e-9 to 1e9 in size.
- `inverse` never panics. That its answer is finite is checked on every call.

**Normalizing, with F64**
- `normalized` is refused just when the vector is zero or isn't finite, and never panics.
- At any size, `normalized` and `from_parts` give a squared length that's within 1e-14 of 1. The
  answer points the same way as the input divided by its largest number, to within 1e-15. If that
  number is from 1e-20 to 1e20 in size, the same holds of the input itself, also to within 1e-15.

**Rotating**
- With Int, the quaternion formulas are right. Applying one is the textbook's rotation matrix, and
  the product applies its parts in turn. Apart from scaling by the quaternion's own squared length,
  nothing is stretched or mirrored, and the inverse undoes it.
- With F64, a quaternion's squared length is within 1e-13 of 1 when it's made, and stays so through
  any chain of `then`, `inverse`, `slerp` and `retag`.
- Such a quaternion doesn't mirror. For a vector whose coordinates are within ±1, it keeps the
  squared length to within 1e-11, and its inverse brings each coordinate back to within 1e-11.
  Composing two is within 1e-10 of applying them in turn. A plane `rotation` keeps such a vector's
  squared length to within 1e-13, and doesn't mirror.

**Poses, with F64**
- A pose's quaternion, or its x axis in the plane, has a squared length within 1e-13 of 1 when it's
  made, and stays so through any chain of `then`, `inverse`, `blend` and `retag`.
- Such a pose doesn't mirror. For a vector whose coordinates are within ±1, it keeps the squared
  length to within 1e-11.
- A pose gives exactly what its transform gives, for any point or vector. That the two put the origin
  at the pose's `position` is only tested.
- If the coordinates of a point and of the positions are within ±1, a composed pose puts each
  coordinate within 1e-9 of where its two parts do in turn, and an inverse brings it back to within
  1e-9. In the plane, both are 1e-11.
- `from_transform` accepts just the transforms that are described above, and refuses the others for
  the reasons given there. It never panics, and it keeps the position exactly. The rule is stated
  with the package's own `squared_length`, `dot` and `determinant`. Which rotation it finds is only
  tested.

**Converting, between F32 and F64**
- From F64 to F32, each number of a point, a vector or a transform is exactly what your conversion
  gives.
- From F64 to F64, a quaternion or a pose is refused by any conversion that doesn't take 1 to within
  16 epsilons of 1.

The rest are about `converted(F32)` and `converted(F64)`.
- A finite point, vector or transform that goes from F32 to F64 and back equals the original.
- A quaternion or a pose that goes from F32 to F64 is as rigid as one that's made in F64, so the rules
  above hold for it.
- A quaternion isn't refused. Each part moves by at most 2e-6 on the way to F64, or 1e-7 on the way to
  F32.
- A pose isn't refused if its position's coordinates are within ±1. For an F32 point in that range
  too, it puts each coordinate within 1e-4 of where the original does, or 1e-5 in the plane.

From F32, those last two suppose that the rotation's squared length is within 3e-6 of 1. That's only
tested.

## What's only tested
- Mixing spaces or scalars doesn't compile, even after a conversion, and nor does setting a
  quaternion's parts or a plane pose's axis (test/misuse.sh). Tags take no room.
- An inverse undoes its transform outside the proved range, in the other order, and with other
  scalars. That's exact with fractions. With floats, the error stays within 16 epsilons times the
  ratio of the largest stretch to the smallest, for points and translations of about the unit size.
- Other transforms whose numbers are singular are refused, with floats, fractions and fixed point.
  That includes three axes in an oblique plane.
- Fixed-point inverses are within a step of the exact ones. That's tried in 16.16 and 8.24 types that
  panic, saturate and wrap, wherever there's room for four times each entry, and in 26.6, 32.32 and
  thousandths. In 16.16, a scaling by 0.01 to 100, before or after a turn, is inverted to within 0.5%
  of the largest entry.
- A scale of zero between two turns or two reflections is refused. With fixed point, so is a singular
  transform that's been rounded to a step. A flattening in any other chain may be inverted instead.
  In the tests, with F64, that inverse is at least 1e14 in size, and is right for the rounded numbers
  to within an eighth of that size.
- Directions and quaternions have a length of 1 in F32, and over the range of 32-bit fixed point.
- A quaternion or a pose turns a vector to within 16 rounding errors for each unit of its length, up
  to 32,000 in 16.16 and 3.4e38 in F32.
- In 2.14, 2.30 and 3.29 types that panic, saturate and wrap, lengths, directions and plane poses are
  within 8 steps of F64's, and 3D poses within 32. What isn't a rotation is refused there too. Angles
  and blends are tried in 3.29.
- Fixed-point lengths and distances are within 8 steps, are zero only for a zero vector, and overflow
  only if the answer does. That's tried over the whole range of 16.16 types that panic, saturate and
  wrap, and of 48.16, 32.32, 8.8 and thousandths.
- Poses don't drift in F32, or in the plane in fixed point. They compose and invert up to rounding in
  F32, and exactly with fractions.
- Which pose a heading or a `blend` gives, and when those are refused.
- `from_transform` stays within four tolerances of the axes, and refuses large entries in 16.16 types
  that panic, saturate and wrap.
- Which rotation roll, pitch and yaw give, and that the angles that are read are in range and make it
  again, at any distance from a vertical pitch. That's to within 32 epsilons of a radian, which is
  7.2e-15 for F64 and 3.9e-6 for F32, or 32 steps in 16.16.
- Between any two of F32, F64, 16.16 and fractions, a converted pose puts a point within 20 of the
  coarser scalar's rounding errors at 1, for coordinates within ±1, and is rigid to the new scalar's
  rounding. Its position is exactly what the conversion gives.
- Which other conversions are refused, and that infinities, NaNs and -0 come back from F64.
- The arithmetic of points and vectors, and what `scaling`, `translated` and a plane's `determinant`
  give.
- The values of other lengths and of angles, which rotation `from_axis_angle`, `from_unit_parts`,
  `rotation` and `slerp` give, and that `slerp` isn't refused.
- All other rounding.
