// Plays a scene's moves, and words what happens.
import ./scene { Scene }
import ./slide { Contact }

// Passes the report to `print` as it goes, so that a long one needn't be kept in memory.
pub fn play<E>(scene: Scene, print: fn([u8]) fails E) {
  var body = scene.body
  print("start at {body.position()}\n")
  for index, step in scene.moves {
    outcome = slide.move(scene.level, body, step)
    body = outcome.end
    print("move {index + 1} by {step}\n")
    for contact in outcome.contacts { print("  {describe(contact)}\n") }
    print("  ends at {body.position()}\n")
  }
}

fn describe(contact: Contact) -> Text {
  surfaces = contact.surfaces.map(surface => {
    "{surface.segment.kind.name} {surface.segment.line} facing {surface.normal()}"
  })

  place = "t={contact.time} at {contact.body.position()}"
  "{place} hits {surfaces.join(" and ")}, with {contact.remaining} left"
}
