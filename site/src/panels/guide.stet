// How to play.
import widgets/dialog { Dialog }
import widgets/shortcuts
import ../commands
import ../rules/pasture { supply }
import ../score

pub view Guide(on.close) {
  <Dialog class="notes" aria-label="Guide" on.close={on.close()}>
    <h2 tabindex="-1" autofocus>"Keep them green until the rain"</h2>
    <p>
      "You have {supply.with_commas()} leaves to plant each season. Hungry locusts make for the "
      "richest food in sight, and that's where they bump into each other."
    </p>
    <p>
      "The goal is to keep as many green as you can through four seasons. Each one that's green at "
      "a rain adds to your score, which is out of {score.highest.with_commas()}."
    </p>
    <ul>
      <li>
        <b class="green">"Green"</b>
        " ones are shy. Their hind legs turn orange as the bumps add up, and then they change."
      </li>
      <li>
        <b class="yellow">"Yellow"</b>
        " ones march in bands, eat more, and change those they brush against. A band that's well "
        "fed spreads out, and calms in a minute or so."
      </li>
      <li>"Grass takes only on the dark, damp ground, which shrinks as the season goes on."</li>
      <li>"Full insects waste food, so don't empty the basket at once."</li>
      <li>"Until the rain, Undo takes back whatever hasn't been eaten of your last planting."</li>
      <li>
        "Marchers strip the ground red. It still takes every crop until the rain, and then it turns "
        <b>"gray and barren"</b>
        " for good. There grass never takes, clover takes only where it's damp, and aloe takes as "
        "before."
      </li>
      <li>"Point at a numbered marker, or tap it, to see where that outbreak went."</li>
      <li>
        "Scroll or pinch to zoom, and drag with the right button or two fingers to look around."
      </li>
    </ul>
    <shortcuts.Sheet commands={commands.all}/>
    <button class="primary" on.click={on.close()}>"Back to the field"</button>
  </Dialog>
}
