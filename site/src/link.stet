// The work as text for the page's address. A link has only the scene and the steps. Opening it
// takes those steps again, by the same code as a click, so it can't bring a verdict of its own.
import bytes { Bytes }
import codec
import crc
import ./change { Step }
import ./scene { Scene }
import ./session { Session }

pub const max_steps = 200

const prefix = "work="

pub data Work { scene: Scene, variation: Int, steps: List<Step> }

// People keep links, so a later version of the page has to read the same bytes.
Work is Bytes { is_saved = true }

pub fn work_of(session: Session) -> Work {
  held = session.changes[..min(session.changes.size, max_steps)]
  Work {
    scene: session.scene,
    variation: session.variation,
    steps: held.map(change => change.step),
  }
}

// A checksum goes first, since a slip in copying might otherwise spell some other work.
pub fn write(work: Work) -> Text {
  body = bytes.encode(work)
  prefix + codec.base64_url(concat([crc.crc32(0, body).be_bytes(), body]))
}

fn read(text: Str) -> Work? {
  sealed = try codec.from_base64_exact(try text.strip_prefix(prefix), codec.base64_url_safe)
  checksum = try sealed.be32(0)
  if checksum != crc.crc32(0, sealed[4..]) { return none }
  bytes.try_decode<Work>(sealed[4..])
}

fn replay(work: Work) -> Session? {
  if work.steps.size > max_steps or not work.scene.has_variation(work.variation) { return none }

  var session = Session(work.scene, work.variation)
  for step in work.steps { session = try session.after(step) }
  session
}

// This is none if the link is damaged in any way.
pub fn open(text: Str) -> Session? { replay(try read(text)) }
