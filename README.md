# geometry

Points, vectors, quaternions and affine transforms in two and three dimensions. They're generic over
their scalar, and tagged so that mixing coordinate spaces doesn't compile.
