// Keeps the search in the page's address, so that it outlasts a reload and can be sent to someone.
// Of a file, it keeps only that there was one.
import browser
import router
import widgets/toasts
import ./finder
import ./rules/link

live is_of_a_file = finder.source is not :made_up

live written_steps = link.write_steps(finder.steps)
live written_facets = if @is_of_a_file { "" } else { link.write_facets(finder.facets) }

// The part of an address that holds the search on the page.
live query: Href = if @is_of_a_file {
  "?steps={@written_steps}&logs=file"
} else if @written_facets.is_empty() {
  "?steps={@written_steps}"
} else {
  "?steps={@written_steps}&only={@written_facets}"
}

task follow_search {
  // Back and Forward can change the address without loading the page again.
  restart on @written_steps, @written_facets, @is_of_a_file, router.url

  is_current = router.query("steps") == @written_steps
    and (router.query("only") else "") == @written_facets
    and (router.query("logs") is not none) == @is_of_a_file

  if not is_current { router.replace(@query) }
}

task warn_of_damage {
  if finder.were_steps_damaged {
    warn("That link's sequence couldn't be read, so this is an example.")
  }

  if finder.were_facets_damaged {
    warn("That link's floors and loads couldn't be read, so this searches them all.")
  }
}

fn warn(message: Str) { toasts.show(message, kind: :warning, duration: 10s) }

pub action copy_link() {
  // The clipboard may be slow, and the search may have changed since the last press.
  restart if running

  path = router.url.cut('#').0.cut('?').0
  if await Clipboard.write("{window.origin}{path}{@query}") {
    toasts.show("Copied a link to this search.", kind: :success)
  } else {
    toasts.show("This browser wouldn't copy it. The address bar has the same link.", kind: :error)
  }
}
