// Plays a scene's moves, and words what happens.
import ./fraction
import ./scene { Scene }
import ./sweep

// Passes the report to `print` a move at a time, so that a long one needn't be kept in memory.
pub fn play<E>(scene: Scene, print: fn([u8]) fails E) {
  var body = scene.body
  print("start at {body.position()}\n")
  for index, step in scene.moves {
    hit = sweep.first_hit(scene.level, body, step)
    body = body.moved(step, hit?.time else fraction.whole(1))
    print("move {index + 1} by {step}\n  ends at {body.position()}\n")
  }
}
