import icons { Icon }
import uploads
import widgets/menus
import widgets/shortcuts
import widgets/toasts
import widgets/tooltips
import ./address
import ./browsing
import ./finder
import ./opening
import ./rules/examples { Example }
import ./views/builder { Builder }
import ./views/facets { FacetPanel }
import ./views/inspector { Inspector }
import ./views/key { Key }
import ./views/logs { Faults, Logs }
import ./views/results { Results }

type Command = undo | redo

const commands: List<shortcuts.Command<Command>> = [
  shortcuts.Command { id: :undo, label: "Undo", keys: "mod+z" },
  shortcuts.Command { id: :redo, label: "Redo", keys: "mod+shift+z" },
]

view Page() {
  var listener = shortcuts.Listener()

  <uploads.DropZone
    class="page"
    on.files={opening.open_files(value)}
    on.keydown={match @listener.press(event, commands) else return {
      :undo => finder.undo()
      :redo => finder.redo()
    }}
  >
    <Masthead/>
    <main>
      <Logs/>
      if browsing.opened.is_empty() { <Faults/> }
      <Builder/>
      if finder.has_logs { <div class="sidebar"><FacetPanel/><Key/></div> }
      <Results/>
    </main>
    if not browsing.opened.is_empty() { <Inspector outcomes={browsing.opened}/> }
    <toasts.ToastList/>
    <tooltips.Tooltips/>
  </uploads.DropZone>
}

view Masthead() {
  <header class="masthead dark">
    <span class="logo"><Icon name={icons.bot}/></span>
    <hgroup>
      <h1>"Robot Trial Run Finder"</h1>
      <p>"Search warehouse trials by what happened, and what didn't."</p>
    </hgroup>
    <div class="tools">
      <menus.Menu>
        view label() { <Icon name={icons.lightbulb}/>"Examples" }
        for example in Example.all {
          <menus.MenuItem on.click={browsing.start_over(example.steps())}>
            {example.question}
          </menus.MenuItem>
        }
      </menus.Menu>
      <Tool
        name="Undo"
        icon={icons.undo_2}
        disabled={not finder.can_undo}
        on.click={finder.undo()}
      />
      <Tool
        name="Redo"
        icon={icons.redo_2}
        disabled={not finder.can_redo}
        on.click={finder.redo()}
      />
      <Tool
        name="Clear the steps"
        icon={icons.eraser}
        disabled={finder.steps.is_empty()}
        on.click={browsing.start_over([])}
      />
      <Tool name="Copy a link to this search" icon={icons.link} on.click={address.copy_link()}/>
    </div>
  </header>
}

view Tool(name: Str, icon: icons.Drawing, ...button) {
  <button class="ghost icon" aria-label={name} data-tip={name} ...><Icon name={icon}/></button>
}
