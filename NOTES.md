# Notes

## Rules that must always hold
1. A program doesn't compile if it mixes two spaces or two scalars, or composes transforms or poses
   whose spaces don't meet. Nothing is converted unasked, and converting never changes the spaces.
2. A tag holds no data: a point is its coordinates and nothing more.
3. A translation moves points and leaves vectors alone.
4. A composed transform or pose gives what its parts give in turn, and a pose gives what its
   transform gives. Both hold up to rounding, and so exactly with fractions.
5. An inverse undoes its transform or pose, exactly with fractions, and otherwise up to rounding that
   grows near singularity. In fixed point, each entry of a transform's inverse axes is the stored
   numbers' exact one, to the nearest step, whatever the scalar does on overflow. Its origin is what
   those entries give, to the nearest step, and only the answer has to fit. So in 16.16, a scaling by
   0.01 to 100, before or after a turn, is inverted to within 0.5% of the largest entry.
6. Inverting a singular transform or normalizing a zero vector is refused, and neither ever hands back
   an infinity or a NaN. A fixed-point transform that two steps in each entry would flatten is
   singular, even if its inverse would fit.
7. A rotation or a pose never stretches or mirrors, however many are composed, inverted, blended or
   converted. That holds up to its own scalar's rounding, which doesn't grow with the chain, and
   setting its numbers so that it would doesn't compile. It turns any vector or point whose length the
   scalar holds with room for rounding, which in 16.16 includes 32,000.
8. Only a zero vector has a length of zero. In 16.16, a length or a distance of up to 32,000 is right
   to within 8 steps, whatever the scalar does on overflow. With that step and more bits, so is any
   that the scalar can hold.
9. A pose that's made from a transform has exactly its position, and no entry of its axes is more
   than four tolerances from the transform's, apart from rounding. A finite transform that isn't
   rigid is refused as that, however large its entries are, in fixed point too.
10. Reading roll, pitch and yaw is never refused, and they make the same rotation at any pitch. No
    coordinate of a turned unit vector differs by more than 1e-12 with F64, or 2e-5 with F32.
11. Each number of a converted point, vector or transform, or of a converted pose's position, is
    exactly what the conversion gives. So from F32 to F64 and back, they're exactly as they were. A
    converted quaternion or pose puts a point where the original does, up to the coarser scalar's
    rounding, and obeys the other rules at the new scalar's. It refuses a change of units.
12. In 2.14, 2.30 and 3.29, lengths, directions, quaternions and poses are right up to rounding,
    whatever the scalar does on overflow, if every input, position and answer has a length of at
    most 1. Only a call that blends, or that takes or gives an angle, may need room for 2.

## Other rules
- A transform may be refused as singular if the entries in one row of its matrix differ by more than
  the scalar's range (about 1e307 for F64, and 1e37 for F32).
- If the axes have very different units both before and after a turn, the inverse may lose as many
  digits as the units differ by, without a refusal. With F64, units 1e12 apart can leave four.
- A transform with an entry above about 4e307 (8e37 for F32) is refused as `:out_of_range`. So is a
  fixed-point one with an entry whose reciprocal rounds to a step or less. 16.16 and 8.24 have no such
  entry.
- A scalar has to hold the negation of each number that it's given. So the least number of a two's
  complement type overflows, even in `normalized`. If the type wraps, a vector with that coordinate
  has it as its length.
- A quaternion is always a rotation, and there's no arithmetic on general quaternions.
- `from_unit_parts` accepts a squared length that's within 16 of the scalar's rounding errors of 1. In
  fixed point with a step of more than 1/32, it may refuse one that's above 1.5 all the same.
- `slerp` and `lerp` carry on past their ends, for a fraction outside 0 to 1. At 1, `slerp` may give
  the end's negation, which is the same rotation.
- Asking for the angle to a zero vector, or for the axis of a rotation that turns nothing, is refused.
- A pose is made with any position, even one that isn't finite, as a translation is. But `blend` is
  refused as `:out_of_range` if the position or the angle that it works out isn't finite, as with a
  huge fraction.
- A blended position needs the scalar to hold each end times its share, which outside 0 to 1 may be
  more than the answer.
- A heading, a roll or a yaw of half a turn may be read as pi or as -pi.
- A pitch is read as exactly pi/2 or -pi/2, with a roll of 0, if its cosine is at most 16 of the
  scalar's rounding errors at 1. That's 3.6e-15 for F64, 1.9e-6 for F32, and 16 steps in fixed point.
- A converted rotation keeps the numbers that the conversion gave, if their squared length is within
  16 of the new scalar's rounding errors of 1. Otherwise they're moved to a length of 1. So a
  quaternion or a pose that goes to a finer scalar and back may differ in its last digits.
- A rotation's conversion is also called on 1. If only that answer isn't finite, the refusal is
  `:not_unit`. A conversion that keeps 1 but isn't a rounding, such as `abs`, isn't noticed.
