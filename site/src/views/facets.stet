// The floors and loads to narrow the runs by, with the share of each that matches.
import ../finder
import ../rules/narrowing { Facets, Share }

pub view FacetPanel() {
  <aside class="panel facets" aria-label="Floor and load">
    <fieldset class="floors">
      <legend>"Floor" <small>"matches"</small></legend>
      for floor in finder.logbook.floors {
        <Facet
          label={floor}
          is_ticked={finder.facets.floors.has(floor)}
          share={finder.facets.floor_share(finder.all_outcomes, floor)}
          on.toggle={finder.toggle_floor(floor)}
        />
      }
    </fieldset>
    <fieldset class="loads">
      <legend>"Load" <small>"matches"</small></legend>
      for load in finder.logbook.loads {
        <Facet
          label={load}
          is_ticked={finder.facets.loads.has(load)}
          share={finder.facets.load_share(finder.all_outcomes, load)}
          on.toggle={finder.toggle_load(load)}
        />
      }
    </fieldset>
    <button class="small" disabled={finder.facets == Facets {}} on.click={finder.clear_facets()}>
      "Any floor or load"
    </button>
  </aside>
}

view Facet(label: Str, is_ticked: Bool, share: Share, on.toggle) {
  percent = 100.0 * F64(share.matches) / F64(max(share.runs, 1))

  <label class="facet">
    <input type="checkbox" aria-label={label} checked={is_ticked} on.change={on.toggle()}/>
    <span>{label}</span>
    <span class="share"><strong>"{share.matches}"</strong> " of {share.runs}"</span>
    <span class="bar"><span style.width="{percent}%"></span></span>
  </label>
}
