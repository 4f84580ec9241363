// The sandbox, with its tools and the reefs to start from.
import icons { Icon }
import ./coasts { Coast }
import ./molding { Tool }
import ./pigs { Pig }
import ./sandbox { Sandbox }
import ./studio

pub view ReefPanel(picked: Pig?) {
  var tool = Tool.heap

  <section class="reef">
    <header>
      <h2>"Your reef"</h2>
      <button class="ghost small" disabled={not studio.can_undo} on.click={studio.undo_reef()}>
        <Icon name={icons.undo_2}/>"Undo"
      </button>
      <button class="ghost small" disabled={not studio.can_redo} on.click={studio.redo_reef()}>
        <Icon name={icons.redo_2}/>"Redo"
      </button>
    </header>
    <div class="tools" role="group" aria-label="Tool">
      for choice in Tool.all {
        icon = match choice {
          :heap => icons.mountain
          :dig => icons.shovel
          :smooth => icons.hand
        }
        <button aria-pressed={choice == @tool} on.click={@tool = choice}>
          <Icon name={icon}/>{choice.label}
        </button>
      }
    </div>
    <Sandbox tool={@tool} picked={picked}/>
    <p class="hint" id="sandbox-help">
      if picked is some(pig) {
        "Past the dotted line, the water is over {pig.title}’s chin. Heap up sand to open a way."
      } else {
        "Drag to mold this stretch, which repeats all round the sign. Or use the arrows and Space."
      }
    </p>
    <div class="coasts" role="group" aria-label="Start from">
      for coast in Coast.all {
        <button class="small" on.click={studio.try_reef(coast.reef())}>{coast.label}</button>
      }
      <button class="small" on.click={studio.try_reef(coasts.surprise(Random.below(1_000_000)))}>
        "Surprise"
      </button>
      <button class="small" disabled={not studio.can_restore_mine} on.click={studio.restore_mine()}>
        "Mine"
      </button>
    </div>
  </section>
}
