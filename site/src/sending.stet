// The button on the report that copies a link to the player's cuts.
import browser
import icons { Icon }
import router
import widgets/toasts
import ./link { Link }

// A test's browser never refuses to copy, so this port lets a test answer in its place.
pub port Copier {
  write(text: Str) within forever -> copied | refused
}

pub data BrowserCopier {}

pub BrowserCopier is Copier {
  fn write(self, text: Str) -> Copier.write {
    if await Clipboard.write(text) { :copied } else { :refused }
  }
}

pub view CopyLink(link: Link) {
  // The link, if the browser wouldn't copy it.
  var uncopied: Text? = none

  action copy_link() {
    skip if running

    (path, _) = router.url.cut('?')
    address = "{window.origin}{path}{link.query()}"
    if await Copier.write(address) is :copied {
      @uncopied = none
      toasts.show("Link copied.", kind: :success)
    } else {
      @uncopied = address
    }
  }

  <button class="ghost small send" on.click={copy_link()}>
    <Icon name={icons.link}/>"Copy a link to these cuts"
  </button>
  if @uncopied is some(address) {
    <label class="uncopied">
      "Copy this link by hand"
      <textarea readonly autofocus rows="3" value={address} on.mount={element.select()}></textarea>
    </label>
  }
}
