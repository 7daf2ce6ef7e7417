// The spaces that the tests share, and short names for the types that stay on the page.
import geometry { Pose2, Pose3, Quaternion, Scalar, Transform2, Transform3 }

pub type Page {}
pub type Screen {}
pub type Sketch {}

pub type Affine2<T: Scalar> = Transform2<T, Page, Page>
pub type Affine3<T: Scalar> = Transform3<T, Page, Page>
pub type Rigid2<T: Scalar> = Pose2<T, Page, Page>
pub type Rigid3<T: Scalar> = Pose3<T, Page, Page>
pub type Turn<T: Scalar> = Quaternion<T, Page, Page>
