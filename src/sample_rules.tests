// Rules that the tests of several modules use.

// Its twigs almost touch, so its ink runs together at every size, and it never finds room.
pub const no_room = "F[F<[X+F]++]++++++++<F+++FFX"
