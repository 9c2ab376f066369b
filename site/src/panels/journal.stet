// The field journal: how each season ended, and every outbreak so far.
import extra/data_table { Column, Table, column }
import widgets/dialog { Dialog }
import ../current
import ../game
import ../history { Outbreak }
import ../score
import ../season { Report, length_in_seconds }

// In a window that's narrower or lower than these, style.css has its layout for a phone. Change
// both files together.
const phone_width: F32 = 840
const phone_height: F32 = 500

pub view Journal(on.close) {
  live reports = current.world.reports
  live outbreaks = current.world.history.outbreaks

  <Dialog class="notes" aria-label="Field journal" on.close={on.close()}>
    <h2 tabindex="-1" autofocus>"Field journal"</h2>
    <Standing/>
    <h3>"Seasons"</h3>
    if @reports.is_empty() {
      <p>"The first season isn't over yet."</p>
    } else {
      <Seasons reports={@reports}/>
    }
    <h3>"Outbreaks"</h3>
    if @outbreaks.is_empty() { <p>"There have been none."</p> }
    <ol>
      for outbreak in @outbreaks { <li>{entry(outbreak)}</li> }
    </ol>
    <button class="primary" on.click={on.close()}>"Back to the field"</button>
  </Dialog>
}

view Standing() {
  live total = score.describe(score.so_far(current.world.reports))
  live is_over = current.world.reports.size >= score.seasons
  live outcome = current.world.outcome()

  <dl class="stats">
    <div>
      <dt>
        if @is_over { "Score" } else { "Score so far" }
      </dt>
      <dd>{@total}</dd>
    </div>
    <div><dt>"Your best"</dt><dd>{game.own_best.score?.with_commas() else "None yet"}</dd></div>
  </dl>
  if @outcome is some(outcome) {
    <p>"{outcome.verdict()}, with {outcome.barren_percent}% of the ground left barren."</p>
  } else if @is_over {
    <p>"This field has no result, since you planted nothing in its first four seasons."</p>
  }
}

pub view Seasons(reports: List<Report>) {
  live is_phone = game.camera.window.x < phone_width or game.camera.window.y < phone_height
  live columns = [
    column("number", if @is_phone { "No." } else { "Season" }, width: 85),
    column("title", "Year", width: 185),
    column("green", "Stayed green", width: 125, numeric: true),
    column("swarmed", "Flew off", width: 95, numeric: true),
    column("starved", "Starved", width: 95, numeric: true),
    column("barren_percent", "Barren", width: 80, numeric: true),
  ].map(wide => if @is_phone { Column { ..wide, sortable: false, width: none } } else { wide })
  live table = data_table.table(reports, report => "{report.number}", @columns, is_paged: false)

  <Table table={@table} label="Seasons" class="seasons" cards={false}>
    view cell(report, field) {
      match field {
        "barren_percent" => "{report.barren_percent}%"
        else => "{@table.cell_text(report, field)}"
      }
    }
  </Table>
}

fn entry(outbreak: Outbreak) -> Text {
  season_number = (outbreak.began / F32(length_in_seconds)).ceil().to_fixed(0)
  opening = "In season {season_number}, {outbreak.peak} marched at its height."
  ended = outbreak.ended else return "{opening} It's still going."
  seconds = max((ended - outbreak.began).ceil().to_int_clamped(), 1)
  "{opening} It lasted {seconds.with_noun("second", "seconds")}."
}
