# Reviews

## 2027-01-06, after converting between scalars was added

### What was tried
A separate program added the package, and used the scalars from tests/formats.tests and
tests/scalars.tests. These found nothing wrong:
- Random poses, many at or near quarter and half turns, converted between each two of F32, F64, 16.16
  and fractions. A point never moved by more than 8 of the coarser scalar's rounding errors.
- 200,000 draws each of roll, pitch and yaw (half of them near a vertical pitch), `slerp`, a plane
  `blend`, axis and angle, `from_transform` and `length`, in F32, F64 and three kinds of 16.16.
- A million 16.16 inverses with no translation, looking for a gross error, and float inverses with
  mixed units against exact ones.
- Fourteen more ways to change a space, mix scalars or set a rotation's numbers. None compiles.
- The README's two programs, and a chain of 50 poses converted to fractions, which takes 1.2 s.

### Bugs
Both are in 16.16, with an input and an answer that it can hold.

1. **A quaternion shortens or flips a long vector, or panics.** Take a quarter turn about z,
   `from_axis_angle(Vector3(0, 0, 1), pi / 2)`, converted from F64 to 16.16, and apply it to the point
   (100, 0, 25000).
   - The right answer is (0, 100, 25000). A converted quaternion "turns things as the original does"
     (the ticket, and rule 16 in NOTES.md), and a rotation never stretches or mirrors (rule 7). A
     `Pose3` with that same 16.16 quaternion gives exactly that.
   - If the scalar wraps, z is **-21340.95**. If it saturates, z is **23170.50**. Neither gives any
     warning. If it panics on overflow, the call panics.
   - `apply_to_vector` is no better. The half turn (0, 1, 0, 0) should leave (20000, 0, 0) alone, and
     gives (12768, 0, 0) if the scalar saturates. In F32, it takes (2e38, 0, 0) to (infinity, NaN, NaN).

2. **A transform's inverse is wrong, or panics, though it fits.** Invert the `Transform2` with the
   axes (0.125, 0) and (0.25, 0.25), and its origin at (6000, 5000).
   - The right answer has the axes (8, 0) and (-8, 4), and its origin at (-8000, -20000), all exact in
     16.16. README.md says that `inverse` overflows if the answer is too large, and NOTES.md that it
     needs room for four times each entry. This transform is within both limits.
   - If the scalar saturates, the origin is **(0.00002, -20000)**, with no refusal, so the inverse
     doesn't undo the transform. If it panics on overflow, the call panics. If it wraps, it's right.

### For the owner to decide
The documents allow each of these, or can be read to, but it could hurt a user. All were seen.
- **Converting can make a singular transform invertible.** In F32, `rotation(0.5)`, then
  `scaling(1, 0)`, then `rotation(1)` is refused as singular. After `converted(F64)` it's inverted, with
  entries up to 7e7, since it's then judged by F64's rounding.
- **A bad position reaches fixed point without a refusal.** A pose at (40000, 1) lands at (-25536, 1)
  in a 16.16 that wraps. One at (NaN, infinity) lands in a corner of the range if the conversion
  clamps, though going to F32 refuses a NaN.
- **Fractions of 64-bit integers can't take an ordinary pose.** A 16.16 plane pose with a heading of
  pi/6 panics when it's converted to them, though its transform converts. README.md says that
  fractions need integers of any size, while the ticket says that a user's scalar works unchanged.
- **A small change of units isn't refused, and changes the rotation.** Converting from yards to meters,
  by `n => n * 0.9144`, turns a heading of 90 degrees into 89.38.
- **A pose can overflow on the way to an answer that fits.** Take a turn of 60 degrees about
  (1, 1, 1), at (25000, 25000, 25000). Its inverse is at -25000 on each axis. In 16.16, x is -24434 if
  the scalar saturates, and the call panics if the scalar does. Unlike in bug 1, the position's length
  is more than 16.16 holds.
- **A fixed-point inverse is coarse if the axes' lengths are far apart.** In 16.16, `scaling(100, 0.1)`
  and then a turn of 30 degrees has an inverse that's up to 0.9% off. With `scaling(100, 0.01)` it's
  refused as singular, though its short axis is 655 steps long and square to the other.

Two limits that the owner has already settled are as NOTES.md says: a flattening that rounding has
hidden, and a wrapping type's least number. The loss of digits with mixed units didn't show up.

## 2027-01-06, a second look, where the first didn't go
The code hasn't changed, so the two bugs above are still open.

### What was tried
A separate program added the package, and gave tests/formats.tests's number other formats: 2.30, 2.14,
3.29, 4.12, 8.24, 24.8, 26.6, 28.4 and hundredths. It also inverted 3D transforms with mixed units.
Besides what's listed below, these found nothing wrong:
- 500,000 singular 3D matrices with rows of very different sizes, in F32, F64 and three kinds of
  16.16. All were refused.
- A million calls of `Pose3.from_transform` with all six errors at the edge of the tolerance. None was
  refused, and no entry moved by more than 2.5 tolerances.
- Holding a 16.16 quaternion still through 10,000 calls of `then` or `slerp`. It crept by at most 0.1
  degrees.
- Headings of 1e10, 1e22 and 1e300, and getting at a pose's quaternion through JSON, which doesn't
  compile.
- Spaces that look alike: variants with the same cases, `Joint<1>` and `Joint<2>`, and one name in two
  modules. None of them mix.

### Bugs
1. **In fixed point that ends at ±2, rotations stretch or collapse.** That's 2.30 and 2.14, in which
   motion sensors commonly give quaternions. Every input and right answer here is within ±1, and
   neither README.md nor NOTES.md asks for a wider range.
   - If it saturates, `from_parts(0.5, 0.5, 0.5, 0.5)` should keep those parts, and gives **0.7071** for
     each. That takes (0.25, 0, 0) to (0, **0.5**, 0), though a rotation never stretches (rule 7).
     `normalized` of (0.5, 0.5, 0.5) has **0.7071** for 0.5774. The `length` of (0.1, 0.1, 0.1) is
     **0.1414** for 0.1732, though the type holds its square, as README.md asks.
   - If it wraps, take `step = from_parts(0.9, 0.1, 0.2, 0.3)` and apply `.then(step)` to it
     repeatedly. The result should keep a unit vector's length (rules 7 and 10). It shrinks it to
     **0.035** after 14 calls in 2.14, and to **0.08** after 30 in 2.30, with no warning. Converting
     F64's identity quaternion is refused as `:not_unit`. The `normalized` above asks for a negative
     number's root, and the first `from_parts` divides by zero, both of which scalar.stet rules out.
   - If it panics on overflow, so does a quaternion's `identity().then(identity())`.
   - 3.29, which ends at ±4, has some of this. `Pose3.from_transform` of the identity, with a tolerance
     of 0.01, panics, or is refused as `:zero_length` if it wraps. In 4.12 all these calls are right.

2. **An 8.24 inverse has the wrong axes, or panics, though it fits.** Invert the `Transform2` with the
   axes (16, 16) and (16, 15.9375). Unlike in the first review's bug 2, there's no translation.
   - The determinant is -1, and the right axes are exactly (-15.9375, 16) and (16, -16). 8.24 ends at
     ±128, so it has the room for four times each entry that NOTES.md asks for.
   - If it saturates, the axes are **(-7.9375, 8) and (8, -8)**. If it wraps, they're **(0.0625, 0) and
     (0, 0)**. Neither is refused, and neither undoes the transform (rule 4). If it panics on overflow,
     the call panics.

3. **A 3D transform that's far from singular is refused as singular.** NOTES.md keeps that refusal for
   one that rounding can't tell from a flattening.
   - In F32, take `scaling(1, 1e9, 1)`, then the transform of `from_roll_pitch_yaw` with 0, 30 and 30
     degrees, then `scaling(1, 1, 1e9)`. NOTES.md says that with mixed units an inverse "isn't
     refused". The exact inverse, rounded to F32, brings (1, 2e-9, 3) back as (1.0000001, 2e-9, 3).
     Some other turns are refused with units 1e7 apart, or 1e18 in F64.
   - In hundredths, take the axes (-0.34, 0.34, -0.13), (-0.31, -0.19, 0.34) and (0.19, 0.31, 0.34),
     which are a turn and a scale of a half. The inverse's entries are all within ±1.38. Flattening it
     means moving some entry by about 16 steps or more, and not "a few". In 26.6, over a quarter of the
     turns that were tried are refused at that scale. In 16.16 none was, even at a scale of 0.001.

### For the owner to decide
The documents allow each of these, or can be read to, but it could hurt a user. All were seen.
- **Mixed units do cost digits in 3D,** which the first review didn't see. In F32, take
  `scaling(1e5, 1e5, 1)`, then a roll, pitch and yaw of 84, 89 and 84 degrees, then
  `scaling(1e5, 1, 1e5)`. With the units taken out, an entry of its inverse is off by 0.008. With
  other turns it's 0.59 for units 1e7 apart, and 42 for 1e9, with no refusal.
- **A blend past its end can overflow on an answer that fits.** In 16.16, blending from x = 20000 to
  20010 at a fraction of 2 should give 20020. It gives 12768 if the scalar saturates, and panics if the
  scalar does. In F32, `lerp` from x = 5000000.5 to the same point, at 1000, gives 5000192.
- **An 8.24 length overflows from 11.3 up.** That of (12, 16) is 11.31 for 20 if the scalar saturates,
  and panics if the scalar does.
- **Sixteen steps is a wide tolerance in a coarse type.** In 24.8, a pitch of 87 degrees is read as 90.
  In 28.4, `from_unit_parts(0, 0, 0, 0)` is accepted, and gives a quaternion of all zeros.
- **A conversion can't fail.** Giving a point's `converted` a closure that fails doesn't compile. So a
  user's conversion can't refuse a number that's too large for the new scalar, except by a panic.
- **Two aliases of one type are one space.** With `type Page = Int` and `type Screen = Int`, mixing
  them compiles.
