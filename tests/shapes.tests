// The spaces that the tests share, short names for the types that stay on the page, and ways to go
// between those types and their numbers.
import geometry {
  Point2, Point3, Pose2, Pose3, Quaternion, Scalar, Transform2, Transform3, Vector2, Vector3,
}

pub type Page {}
pub type Screen {}
pub type Sketch {}

pub type Affine2<T: Scalar> = Transform2<T, Page, Page>
pub type Affine3<T: Scalar> = Transform3<T, Page, Page>
pub type Rigid2<T: Scalar> = Pose2<T, Page, Page>
pub type Rigid3<T: Scalar> = Pose3<T, Page, Page>
pub type Turn<T: Scalar> = Quaternion<T, Page, Page>

// These two take the axes' numbers one axis after another.
pub fn affine2<T: Scalar>(axes: [T], origin: [T]) -> Affine2<T> {
  require axes.size == 4, origin.size == 2

  Transform2 {
    x_axis: Vector2(axes[0], axes[1]),
    y_axis: Vector2(axes[2], axes[3]),
    origin: Point2(origin[0], origin[1]),
  }
}

pub fn affine3<T: Scalar>(axes: [T], origin: [T]) -> Affine3<T> {
  require axes.size == 9, origin.size == 3

  Transform3 {
    x_axis: Vector3(axes[0], axes[1], axes[2]),
    y_axis: Vector3(axes[3], axes[4], axes[5]),
    z_axis: Vector3(axes[6], axes[7], axes[8]),
    origin: Point3(origin[0], origin[1], origin[2]),
  }
}

// These two list the axes' numbers in that same order, and then the origin's.
pub fn numbers2<T: Scalar>(t: Affine2<T>) -> List<T> {
  [t.x_axis.x, t.x_axis.y, t.y_axis.x, t.y_axis.y, t.origin.x, t.origin.y]
}

pub fn numbers3<T: Scalar>(t: Affine3<T>) -> List<T> {
  [t.x_axis, t.y_axis, t.z_axis, t.origin.from_origin()].flat_map(v => copy [v.x, v.y, v.z][..])
}

pub fn coordinates<T: Scalar>(vector: Vector3<T, Page>) -> [T; 3] { [vector.x, vector.y, vector.z] }

pub fn parts<T: Scalar>(turn: Turn<T>) -> [T; 4] { [turn.w, turn.x, turn.y, turn.z] }
