// The buttons that lie over the picture at dawn, one for each place where a stump can stand.
import icons { Icon }
import ./game
import ./rules/land { Patch, patch_count }
import ./scene/layout

pub view StumpSites() {
  <div class="sites" role="group" aria-label="Places for stumps">
    for patch in 0..patch_count { <StumpSite patch={patch}/> }
  </div>
}

view StumpSite(patch: Patch) {
  live has_stump = game.plan.site.stumps.has(patch)

  <div
    class="site"
    class.overlooked={game.plan.site.stump_over(patch) is not none}
    style.left="{layout.patch_x(patch) * 100.0 / layout.width}%"
  >
    <span class="hours">"{game.plan.ground.hours_at(patch)} h"</span>
    <button
      class="plain"
      aria-label="Stump on patch {patch + 1}"
      aria-pressed={@has_stump}
      data-tip={
        if @has_stump {
          "Take this stump away"
        } else {
          "A stump here overlooks this patch and its neighbors"
        }
      }
      disabled={not game.plan.can_toggle_stump(patch)}
      on.click={game.toggle_stump(patch)}
    >
      <Icon name={if @has_stump { icons.x } else { icons.plus }}/>
    </button>
  </div>
}
