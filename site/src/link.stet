// The work as text for the page's address. A link has only the scene and the steps. Opening it
// takes those steps again, by the same code as a click, so it can't bring a verdict of its own.
import bytes { Bytes }
import codec
import crc
import ./saved_step { SavedStep, restore, save }
import ./scene { Scene }
import ./session { Session }

pub const max_steps = 200

const prefix = "work="

pub data Work { scene: Scene, variation: Int, steps: List<SavedStep> }

// People keep links, so a later version of the page has to read the same bytes.
Work is Bytes { is_saved = true }

// Whether some work is a session's, as far as a link holds that.
pub spec fn holds(work: Work, session: Session) -> Bool {
  work.scene == session.scene
    and work.variation == session.variation
    and work.steps.size == min(session.changes.size, 200)
    and every i in 0..work.steps.size { restore(work.steps[i]) == session.changes[i].step }
}

pub fn work_of(session: Session) -> Work {
  claim holds(result, session)

  held = session.changes[..min(session.changes.size, max_steps)]
  Work {
    scene: session.scene,
    variation: session.variation,
    steps: held.map(change => save(change.step)),
  }
}

// A checksum goes first, since a slip in copying might otherwise spell some other work.
pub fn write(work: Work) -> Text {
  claim read(result) == work

  body = bytes.encode(work)
  prefix + codec.base64_url(concat([crc.crc32(0, body).be_bytes(), body]))
}

fn read(text: Str) -> Work? {
  sealed = try codec.from_base64_exact(try text.strip_prefix(prefix), codec.base64_url_safe)
  checksum = try sealed.be32(0)
  if checksum != crc.crc32(0, sealed[4..]) { return none }
  bytes.try_decode<Work>(sealed[4..])
}

fn replay(work: Work) -> Session? {
  // It takes all of the steps, or none.
  claim if result is some(opened) {
    holds(work, opened) and opened.changes.size == work.steps.size
  }

  claim every made: Session {
    if holds(work, made) {
      result is some(opened) and opened.changes == made.changes[..work.steps.size]
    }
  }

  if work.steps.size > max_steps or not work.scene.has_variation(work.variation) { return none }

  var session = Session(work.scene, work.variation)
  for done, saved in work.steps {
    invariant session.scene == work.scene
      and session.variation == work.variation
      and session.changes.size == done
    invariant every i in 0..done { session.changes[i].step == restore(work.steps[i]) }
    invariant every made: Session {
      if holds(work, made) {
        session.painted == made.painted and session.changes == made.changes[..done]
      }
    }

    session = try session.after(restore(saved))
  }

  session
}

// This is none if the link is damaged in any way.
pub fn open(text: Str) -> Session? { replay(try read(text)) }

// A session's own link is never refused, and gives back all of it: each step, with its pictures and
// its verdict, and so the layers too.
pub proof fn link_gives_back_the_work(made: Session) {
  require made.changes.size <= 200
  claim if write(work_of(made)) returns text {
    if open(text) returns opened { opened == made }
  }
}
