// Keeps the search in the page's address, so that it outlasts a reload and can be sent to someone.
import browser
import router
import widgets/toasts
import ./finder
import ./rules/link { Link }

// The search that's on the page.
live search = Link(finder.steps, finder.facets, finder.source is not :made_up)

task follow_search {
  // Back and Forward can change the address without loading the page again.
  restart on @search, router.url

  if finder.link_in_address() != @search { router.replace(@search.query()) }
}

task warn_of_damage {
  if finder.were_steps_damaged {
    warn("That link's sequence couldn't be read, so this is an example.")
  }

  if finder.were_facets_damaged {
    warn("That link's floors and loads couldn't be read, so this searches them all.")
  }
}

fn warn(message: Str) { toasts.show(message, kind: :warning, duration: 10s) }

pub action copy_link() {
  // The clipboard may be slow, and the search may have changed since the last press.
  restart if running

  path = router.url.cut('#').0.cut('?').0
  if await Clipboard.write("{window.origin}{path}{@search.query()}") {
    toasts.show("Copied a link to this search.", kind: :success)
  } else {
    toasts.show("This browser wouldn't copy it. The address bar has the same link.", kind: :error)
  }
}
