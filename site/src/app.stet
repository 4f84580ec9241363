import ./coasts { Coast }
import ./board { Board }
import ./lettering { Words }
import ./pigs { Pig }
import ./chart { Chart }
import ./stripe { Stripe }
import ./sign { Sign }
import ./trail { Trail }
import ./wading { Tide, Wader, highest_tide }

const words = Words {
  above: "Mālō e lelei",
  name: "The Salty Snout",
  below: "Fresh clams & cold coconuts",
}

var reef = Coast.sandbar.reef()
var tide: Tide = 26

live stripes =
  Pig.all.map(pig => Stripe(Trail(Wader { pig, reef: @reef, tide: @tide }), :shopfront))

view Page() {
  <main>
    <Sign
      board={:shopfront}
      paints={:lagoon}
      chart={Chart(@reef, @tide, :shopfront)}
      stripes={@stripes}
      progress={1.0}
      lines={words.set_in(Board.shopfront.room_for_words())}
    />
    <label>"Tide" <input type="range" min="0" max={highest_tide} value={edit @tide}/></label>
  </main>
}
