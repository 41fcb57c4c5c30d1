// Opens a ready-made dance, or shares this one.
import browser
import icons { Icon }
import router
import widgets/menus { Menu, MenuItem }
import widgets/toasts
import ./caller
import ./repertoire

pub view Toolbar() {
  <div class="row">
    <Menu>
      view label() { <Icon name={icons.list_music}/>"Try a dance" }
      for piece in repertoire.pieces {
        <MenuItem on.click={caller.open(piece.sheet)}>{piece.title}</MenuItem>
      }
    </Menu>
    <button on.click={await copy_link()}><Icon name={icons.link}/>"Copy link"</button>
  </div>
}

fn copy_link() {
  if await Clipboard.write("{window.origin}{router.url}") {
    toasts.show("A link to this dance is copied.", kind: :success)
  } else {
    toasts.show("This browser wouldn't copy it. The address bar has the same link.", kind: :warning)
  }
}
