# Reviews

## 2027-01-06, after converting between scalars was added

### What was tried
A separate program added the package, and used the scalars from tests/formats.tests and
tests/scalars.tests. These found nothing wrong:
- Random poses, many at or near quarter and half turns, converted between each two of F32, F64, 16.16
  and fractions. A point never moved by more than 8 of the coarser scalar's rounding errors.
- 200,000 draws each of roll, pitch and yaw (half of them near a vertical pitch), `slerp`, a plane
  `blend`, axis and angle, `from_transform` and `length`, in F32, F64 and three kinds of 16.16.
- A million 16.16 inverses with no translation, looking for a gross error, and float inverses with
  mixed units against exact ones.
- Fourteen more ways to change a space, mix scalars or set a rotation's numbers. None compiles.
- The README's two programs, and a chain of 50 poses converted to fractions, which takes 1.2 s.

### Bugs
Both are in 16.16, with an input and an answer that it can hold.

1. **A quaternion shortens or flips a long vector, or panics.** Take a quarter turn about z,
   `from_axis_angle(Vector3(0, 0, 1), pi / 2)`, converted from F64 to 16.16, and apply it to the point
   (100, 0, 25000).
   - The right answer is (0, 100, 25000). A converted quaternion "turns things as the original does"
     (the ticket, and rule 16 in NOTES.md), and a rotation never stretches or mirrors (rule 7). A
     `Pose3` with that same 16.16 quaternion gives exactly that.
   - If the scalar wraps, z is **-21340.95**. If it saturates, z is **23170.50**. Neither gives any
     warning. If it panics on overflow, the call panics.
   - `apply_to_vector` is no better. The half turn (0, 1, 0, 0) should leave (20000, 0, 0) alone, and
     gives (12768, 0, 0) if the scalar saturates. In F32, it takes (2e38, 0, 0) to (infinity, NaN, NaN).

2. **A transform's inverse is wrong, or panics, though it fits.** Invert the `Transform2` with the
   axes (0.125, 0) and (0.25, 0.25), and its origin at (6000, 5000).
   - The right answer has the axes (8, 0) and (-8, 4), and its origin at (-8000, -20000), all exact in
     16.16. README.md says that `inverse` overflows if the answer is too large, and NOTES.md that it
     needs room for four times each entry. This transform is within both limits.
   - If the scalar saturates, the origin is **(0.00002, -20000)**, with no refusal, so the inverse
     doesn't undo the transform. If it panics on overflow, the call panics. If it wraps, it's right.

### For the owner to decide
The documents allow each of these, or can be read to, but it could hurt a user. All were seen.
- **Converting can make a singular transform invertible.** In F32, `rotation(0.5)`, then
  `scaling(1, 0)`, then `rotation(1)` is refused as singular. After `converted(F64)` it's inverted, with
  entries up to 7e7, since it's then judged by F64's rounding.
- **A bad position reaches fixed point without a refusal.** A pose at (40000, 1) lands at (-25536, 1)
  in a 16.16 that wraps. One at (NaN, infinity) lands in a corner of the range if the conversion
  clamps, though going to F32 refuses a NaN.
- **Fractions of 64-bit integers can't take an ordinary pose.** A 16.16 plane pose with a heading of
  pi/6 panics when it's converted to them, though its transform converts. README.md says that
  fractions need integers of any size, while the ticket says that a user's scalar works unchanged.
- **A small change of units isn't refused, and changes the rotation.** Converting from yards to meters,
  by `n => n * 0.9144`, turns a heading of 90 degrees into 89.38.
- **A pose can overflow on the way to an answer that fits.** Take a turn of 60 degrees about
  (1, 1, 1), at (25000, 25000, 25000). Its inverse is at -25000 on each axis. In 16.16, x is -24434 if
  the scalar saturates, and the call panics if the scalar does. Unlike in bug 1, the position's length
  is more than 16.16 holds.
- **A fixed-point inverse is coarse if the axes' lengths are far apart.** In 16.16, `scaling(100, 0.1)`
  and then a turn of 30 degrees has an inverse that's up to 0.9% off. With `scaling(100, 0.01)` it's
  refused as singular, though its short axis is 655 steps long and square to the other.

Two limits that the owner has already settled are as NOTES.md says: a flattening that rounding has
hidden, and a wrapping type's least number. The loss of digits with mixed units didn't show up.
