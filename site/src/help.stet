// How to play, and how to read the picture.
import icons { Icon }
import widgets/dialog
import widgets/shortcuts
import ./floors { Kind, portion }
import ./keys
import ./ledger { parcel_count }
import ./readouts { icon_of }
import ./scoreboard { Laurel }
import ./valve { lead_to_send }

pub view Help(on.close) {
  <dialog.Dialog class="help" aria-label="How it works" on.close={on.close()}>
    <h2 tabindex="-1" autofocus>"How it works"</h2>
    <p>
      "You have one furnace and {parcel_count} parcels of water. Drag from the furnace, or from any pipe, through the buildings that you want to warm. Wherever you let go, the circuit is closed for you. Going back rubs out only what you've drawn since the last building."
    </p>
    <ul class="needs">
      for kind in Kind.all {
        <li class={kind.name}><Icon name={icon_of(kind)}/>"{kind.title} {kind.need}°"</li>
      }
    </ul>
    <p>
      "Each brass valve sends a parcel to the most demanding building downstream that it can still help. For that it has to be {lead_to_send}° hotter than the floor will be. A floor takes at most {portion} units from a parcel, so go from hot to cool, and one parcel can warm all three kinds."
    </p>
    <p>
      "A " <b class="unused">"violet glow"</b>
      " marks heat that's going back unused. The cats have noticed. Long pipes and a hot fire lose more to the snow, and every third night brings a blizzard."
    </p>
    <p>
      <b>"Weather"</b>
      ", beside the title, holds Noon, Night or Blizzard steady for as long as you like, so you can try a pipe and watch the floors settle. The clock runs on underneath, and “As it comes” goes back to it."
    </p>
    <p>
      <b>"Face the blizzard"</b>
      " tries your pipes and your fire. The town begins afresh in the weather as it comes, and skips to the sunset before the first blizzard. A floor holds if it's warm for all of it. Changing the pipes, the fire or the weather calls the trial off."
    </p>
    <p>
      "More floors is better, then a lower fire, then less heat added. The keeper's mark is the best that the keeper's own pipes do at any fire. Hold more floors, or as many on a lower fire, to earn a "
      <Laurel/> ". " <b>"Records"</b>
      ", the cup, lists each town's best, and opens the town on those pipes and that fire."
    </p>
    <p>"Scroll or pinch to zoom. Drag with two fingers or the right button to look around."</p>
    <details class="wide-only">
      <summary>"Keys"</summary>
      <p>
        "Tab to the town, and the arrow keys move a cursor. Space puts the tool down there, and Space again lets go."
      </p>
      <shortcuts.Sheet commands={keys.commands}/>
    </details>
    <footer><button class="primary" on.click={on.close()}>"Back to town"</button></footer>
  </dialog.Dialog>
}
