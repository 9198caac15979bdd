// Links that hold a whole piece, after their `#`.
import browser
import router
import widgets/toasts
import ./rules/piece { Piece }
import ./saving
import ./studio

// The clipboard. This is a port so that a test can refuse, as some browsers do.
pub port Copier {
  write(text: Str) within forever -> copied | refused
}

pub data WebCopier {}

pub WebCopier is Copier {
  fn write(self, text: Str) -> Copier.write {
    if await Clipboard.write(text) { :copied } else { :refused }
  }
}

// What Copy a link last put in the address bar, which is no friend's piece.
var own_code = ""

pub action copy_link() {
  skip if running

  code = studio.piece.code()
  lineups = if studio.piece.verses.size == 1 { "lineup" } else { "its verses" }
  if await Copier.write("{window.origin}{window.location.pathname}#{code}") is :copied {
    toasts.show("Copied a link to this picture and {lineups}.", kind: :success)
  } else {
    @own_code = code
    router.replace("#{code}")
    toasts.show("This browser wouldn't copy the link, so it's in the address bar.")
  }
}

task open_link {
  restart on router.fragment()

  if router.fragment().is_empty() { return }
  shared = Piece.from_code(router.fragment()) else return toasts.show(
    "That link has no piece in it. It may have been cut short.",
    kind: :warning,
  )

  if router.fragment() != @own_code or shared != studio.piece { studio.open_linked(shared) }

  // Once the piece has changed, a reload has to bring back the change and not the link.
  opened = copy saving.open_id
  await until studio.piece != shared or saving.open_id != opened
  router.replace("#")
}
