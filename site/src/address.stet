// Keeps the work in the page's address, and opens the work that an address brings.
import browser
import router
import widgets/toasts
import ./link
import ./studio

// The untouched Lighthouse has the plain address.
const plain_work = link.Work { scene: :lighthouse, variation: 1, steps: [] }

var was_damaged = false

// Until something is done, a damaged address is left as it came, and the page says so.
pub live is_damaged =
  @was_damaged and not studio.history.can_undo() and not studio.history.can_redo()

pub live is_full = studio.session.changes.size > link.max_steps

live work = link.work_of(studio.session)
live fragment = if @work == plain_work { "" } else { "#{link.write(@work)}" }

// A link that's pasted over this one doesn't reload the page, so this follows the address.
task open_address {
  restart on router.fragment()

  if router.arrival == :replaced { return }
  opened = if router.fragment().is_empty() {
    studio.untouched()
  } else {
    link.open(router.fragment())
  }

  @was_damaged = opened is none
  studio.open(opened else studio.untouched())
}

task keep_address {
  restart on @fragment, @is_damaged

  if @is_damaged or router.url == address() { return }

  // The fragment goes by itself, since a path such as "//" would be read as another site's address.
  router.replace(safe_href(@fragment) else panic("it's empty, or only base64 after a fixed start"))
}

fn address() -> Text { router.url.cut('#').0 + @fragment }

// The clipboard is behind a port, so that a test can have it refuse.
pub port Copier {
  write(text: Str) within forever -> copied | refused
}

pub data BrowserCopier {}

pub BrowserCopier is Copier {
  fn write(self, text: Str) -> Copier.write {
    if await Clipboard.write(text) { :copied } else { :refused }
  }
}

pub action copy_link() {
  skip if running

  if await Copier.write(window.origin + address()) is :copied {
    toasts.show("The link was copied.", kind: :success)
  } else {
    toasts.show("The link couldn't be copied. Copy it from the address bar.", kind: :error)
  }
}

pub view Notice() {
  <div class="notice" role="status">
    if @is_damaged {
      <p class="alert warning">
        "This link is damaged, so none of its work was opened. This is the untouched Lighthouse."
      </p>
    } else if @is_full {
      <p class="alert warning">
        "The address keeps only the first {link.max_steps} steps. Undo back to those to copy a link."
      </p>
    }
  </div>
}
