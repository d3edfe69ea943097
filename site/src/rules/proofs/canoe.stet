part of canoe

// However it's paddled, the canoe never moves against its line's pull.
pub proof fn yields_to_its_line(boat: Canoe, paddle: Vector, pull: Vector) {
  claim line.has_yielded(glided(boat, paddle, pull), glided(boat, paddle, Vector {}), pull)
}

// The canoe's place after one tick in open water.
fn glided(boat: Canoe, paddle: Vector, pull: Vector) -> Vector {
  var moved = boat
  moved.glide(paddle, pull)
  moved.body.position
}
