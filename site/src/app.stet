import ./coasts { Coast }
import ./pigs { Pig }
import ./scene { Chart, Stripe }
import ./sign { Sign }
import ./trail { Trail }
import ./wading { Tide, Wader, highest_tide }

var reef = Coast.sandbar.reef()
var tide: Tide = 26

live stripes =
  Pig.all.map(pig => Stripe(Trail(Wader { pig, reef: @reef, tide: @tide }), :shopfront))

view Page() {
  <main>
    <Sign
      board={:shopfront}
      paints={:lagoon}
      chart={Chart(@reef, @tide, :shopfront)}
      stripes={@stripes}
    />
    <label>"Tide" <input type="range" min="0" max={highest_tide} value={edit @tide}/></label>
  </main>
}
