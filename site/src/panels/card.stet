// The card that gives a field's result at the fourth rain.
import widgets/dialog { AlertDialog }
import ../best
import ../commands
import ../current
import ../game { Card }
import ../score
import ./journal { Seasons }

pub view ResultCard(card: Card) {
  outcome = card.outcome

  <AlertDialog class="notes result" aria-label="Result" on.close={game.play_on()}>
    // A key that was meant for the field mustn't press a button.
    <h2 tabindex="-1" autofocus>{outcome.verdict()}</h2>
    if best.is_new_best(outcome.score, card.earlier_best) {
      <p class="green">"That's a new best!"</p>
    }
    <dl class="stats">
      <div><dt>"Score"</dt><dd>{score.describe(outcome.score)}</dd></div>
      <div><dt>"Ground"</dt><dd>"{outcome.barren_percent}% barren"</dd></div>
      if card.earlier_best is some(earlier) {
        <div><dt>"Earlier best"</dt><dd>{earlier.with_commas()}</dd></div>
      }
    </dl>
    <Seasons reports={current.world.reports}/>
    <footer class="row">
      <button class="primary" on.click={game.play_on()}>"Play on"</button>
      <button on.click={commands.run(:start_over)}>"New field"</button>
    </footer>
  </AlertDialog>
}
