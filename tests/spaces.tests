// The spaces that the tests share.
pub type Page {}
pub type Screen {}
pub type Sketch {}
