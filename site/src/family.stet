// A card for each pig, which says how its wading went. Picking one singles it out in the sandbox.
import ./outing { Outing }
import ./pigs { Pig }
import ./portrait { Portrait, chin_level, hoof_level }
import ./studio
import ./wading { Tide }

pub view Family(edit picked: Pig?) {
  <section class="family" aria-label="The pigs">
    for trail in studio.trails key trail.wader.pig {
      pig = trail.wader.pig
      hold = studio.holds.get(pig)

      // A button can't be inside another, so Hold is laid over a corner of the card.
      <div class="pig">
        <PigCard
          pig={pig}
          outing={Outing(trail)}
          hold={hold}
          aria-pressed={@picked == pig}
          on.click={@picked = if @picked == pig { none } else { pig }}
        />
        <button
          class="hold small"
          aria-label="Hold {pig.title}"
          aria-pressed={hold is not none}
          on.click={studio.toggle_hold(pig)}
        >
          "Hold"
        </button>
      </div>
    }
    <footer>
      <div role="status">
        if not studio.driven_back.is_empty() {
          <p class="hint" id="depth-note">
            "Too deep for {studio.driven_back.map(pig => pig.title).join(", ")}. "
            "A held pig follows the slider while its own stripe would be over its chin. "
            "Lower the tide to get that stripe back."
          </p>
        }
      </div>
      if studio.driven_back.is_empty() {
        <p class="hint">
          "On parts of Tonga’s coast, pigs wade out at low tide to root for seafood. "
          "Each shade of water ends at one pig’s chin. Pick a pig to see where it has to turn."
        </p>
      }
    </footer>
  </section>
}

view PigCard(pig: Pig, outing: Outing, hold: Tide?, ...button) {
  enamel = studio.paints.enamel(pig)
  waterline = hoof_level - (hoof_level - chin_level) * outing.deepest / pig.chin
  <button id="card-{pig.name}" class="pick" style.border-bottom-color={enamel} ...>
    <svg viewBox="-76 -46 148 90" aria-hidden="true">
      <Portrait pig={pig} enamel={enamel}/>
      <rect class="water" x="-76" y={waterline} width="148" height={44 - waterline} rx="6"/>
    </svg>
    <span>
      <strong>"{pig.title} " <small>{pig.role}</small></strong>
      <small class="fact">"Chin at {pig.chin / 10} cm"</small>
      <small class="fact">"Wades {in_meters(outing.reach)} m out"</small>
      if hold is some(tide) { <small class="held">"Held at {tide} cm"</small> }
    </span>
    if outing.has_sandbar { <mark>"Sandbar!"</mark> }
    if studio.driven_back.has(pig) { <mark class="too-deep">"Too deep!"</mark> }
  </button>
}

fn in_meters(millimeters: Int) -> Text { ((F64(millimeters) / 100.0).round() / 10.0).to_fixed(1) }
