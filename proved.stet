// Where to find the package's claims. README.md says in words what they add up to.
//
// Each claim calls the real functions, and users can't import any of them. The files in claims/
// state them, in terms that claims/terms.stet defines, and claims/proofs/ has the steps behind
// them.

// Composing transforms is applying them in turn, and a translation moves only points.
import ./claims/transforms

// An inverse undoes a transform that's well clear of singular.
import ./claims/inverses

// When inverting and normalizing are refused, and that neither panics.
import ./claims/refusals

// Normalizing gives a length of 1, and keeps the direction.
import ./claims/directions

// The quaternion formulas are right, as whole numbers show.
import ./claims/whole_rotations

// With F64, a quaternion keeps a length of 1, and is a rotation up to rounding.
import ./claims/float_rotations

// A pose stays rigid, and composes and inverts up to rounding.
import ./claims/poses2
import ./claims/poses3

// Which transforms become poses.
import ./claims/rigid

// Converting a point, a vector or a transform converts each number, and does no more.
import ./claims/conversions

// A converted quaternion or pose is as good as the original.
import ./claims/converted_rotations
