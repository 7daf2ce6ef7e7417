// Points, vectors, quaternions and affine transforms in two and three dimensions.
//
// Each type takes a scalar T and one or two spaces. A space is any type of your own, such as
// `type Page {}`. No value of it is ever made or stored: it's only there so that mixing two spaces
// doesn't compile.

pub module

part scalar, vector2, vector3, transform2, transform3
