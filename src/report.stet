// Plays a scene's moves, and words what happens.
import ./fraction
import ./scene { Scene }

// Passes the report to `print` a move at a time, so that a long one needn't be kept in memory.
pub fn play<E>(scene: Scene, print: fn([u8]) fails E) {
  var body = scene.body
  print("start at {body.position()}\n")
  for index, step in scene.moves {
    body = body.moved(step, fraction.whole(1))
    print("move {index + 1} by {step}\n  ends at {body.position()}\n")
  }
}
