// Keeps the search in the page's address, so that it outlasts a reload and can be sent to someone.
// Of a file, it keeps only that there was one.
import browser
import router
import widgets/toasts
import ./finder
import ./rules/link

live is_of_a_file = finder.source is not :made_up

task follow_search {
  // Back and Forward can change the address without loading the page again.
  restart on finder.steps, finder.facets, @is_of_a_file, router.url

  steps = link.write_steps(finder.steps)
  only = if @is_of_a_file { "" } else { link.write_facets(finder.facets) }
  is_current = router.query("steps") == steps
    and (router.query("only") else "") == only
    and (router.query("logs") is not none) == @is_of_a_file

  if is_current { return }
  if @is_of_a_file {
    router.replace("?steps={steps}&logs=file")
  } else if only.is_empty() {
    router.replace("?steps={steps}")
  } else {
    router.replace("?steps={steps}&only={only}")
  }
}

task warn_of_damage {
  if finder.were_steps_damaged {
    warn("That link's sequence couldn't be read, so this is an example.")
  }

  if finder.were_facets_damaged {
    warn("That link's floors and loads couldn't be read, so this searches them all.")
  }
}

fn warn(message: Str) { toasts.show(message, kind: :warning, duration: 10s) }

pub action copy_link() {
  skip if running

  if await Clipboard.write(window.location.href) {
    toasts.show("Copied a link to this search.", kind: :success)
  } else {
    toasts.show("This browser wouldn't copy it. The address bar has the same link.", kind: :error)
  }
}
