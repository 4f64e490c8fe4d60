// The Copy link button, and the opening of a link.
import browser
import icons { Icon }
import router
import widgets/dialog
import widgets/toasts
import ../session { Session }
import ./link
import ./menu

// A test's browser always copies, so this is here for a test to refuse.
pub port Copier {
  copy_text(text: Text) within 1m -> copied | refused
}

pub data BrowserCopier {}

pub BrowserCopier is Copier {
  fn copy_text(self, text: Text) -> Copier.copy_text {
    if await Clipboard.write(text) { :copied } else { :refused }
  }
}

pub fn open_link(edit visit: Session) {
  drawing = link.drawing_in(router.url) else return
  visit.open_code(:link, drawing, link.most_junctions) catch _ {
    toasts.show("That link can't be opened.", kind: :error, duration: 10s)

    // A link that's pasted into an open tab doesn't load the page afresh.
    if router.arrival != :loaded
        and not visit.history.is_own_work()
        and not menu.open_last(edit visit) {
      visit.open(:carousels)
    }

    forget_link()
  }
}

// Takes the link out of the address, so that a reload gives the last drawing.
pub fn forget_link() {
  (page, some(_)) = router.url.cut('#') else return
  router.replace(Href.on_this_site(page) else "/")
}

pub view CopyLinkButton(drawing: Text?) {
  var uncopied: Text? = none

  action copy_link(text: Text) {
    skip if running

    address = link.to_drawing(window.origin + window.location.pathname, text) catch _ {
      limit = link.most_junctions.with_commas()
      notice = "This drawing is too large for a link, which holds up to {limit} junctions."
      return toasts.show(notice, kind: :error, duration: 10s)
    }

    if await Copier.copy_text(address) == :copied {
      toasts.show("Link copied.", kind: :success)
    } else {
      @uncopied = address
    }
  }

  <button
    class="ghost icon"
    aria-label="Copy link"
    title="Copy link"
    disabled={drawing is none}
    on.click={if drawing is some(text) { copy_link(text) }}
  >
    <Icon name={icons.link}/>
  </button>
  if @uncopied is some(address) {
    <dialog.Dialog aria-label="Copy this link" on.close={@uncopied = none}>
      <h2>"Copy this link"</h2>
      <p>"This browser wouldn't copy it for you."</p>
      <form on.submit={@uncopied = none}>
        <label>
          "Link"
          <input readonly autofocus value={address} on.mount={element.select()}/>
        </label>
        <footer><button>"Close"</button></footer>
      </form>
    </dialog.Dialog>
  }
}
