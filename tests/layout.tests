import bytes
import geometry {
  Point2, Point3, Pose2, Pose3, Quaternion, Transform2, Transform3, Vector2, Vector3,
}

// A tag that would be noticed if it were stored.
type Bulky { name: Text, numbers: [Int; 100] }

// Sizes are rounded up as an allocator would, so this measures enough copies to show one more byte.
fn room_for<T: Plain>(value: T) -> Int {
  bytes.memory_size([value; 1000]) else panic("plain numbers can be measured")
}

test "a point or a vector takes only the room of its coordinates" {
  expect room_for(Point2<F32, Bulky>.origin()) == room_for([F32(0); 2])
  expect room_for(Vector2<F32, Bulky>.zero()) == room_for([F32(0); 2])
  expect room_for(Point3<F32, Bulky>.origin()) == room_for([F32(0); 3])
  expect room_for(Vector3<F32, Bulky>.zero()) == room_for([F32(0); 3])
}

test "a transform takes only the room of its columns" {
  expect room_for(Transform2<F32, Bulky, Bulky>.identity()) == room_for([F32(0); 6])
  expect room_for(Transform3<F32, Bulky, Bulky>.identity()) == room_for([F32(0); 12])
}

test "a quaternion takes only the room of its four parts" {
  expect room_for(Quaternion<F32, Bulky, Bulky>.identity()) == room_for([F32(0); 4])
}

test "a pose takes only the room of its rotation and position" {
  expect room_for(Pose2<F32, Bulky, Bulky>.identity()) == room_for([F32(0); 4])
  expect room_for(Pose3<F32, Bulky, Bulky>.identity()) == room_for([F32(0); 7])
}
