// The card for the insect under the lens: its record of contacts, against its own two levels.
import icons { Icon }
import ../game
import ../rules/temper { max_level }
import ../study { most_samples }

pub view StudyCard() {
  study = game.study else return
  temper = study.insect.temper

  <section class="panel study" class.yellow={temper.is_gregarious()} aria-label="Under the lens">
    <header>
      <hgroup><h2>"Locust {study.insect.id}"</h2><p>{study.summary()}</p></hgroup>
      <button class="ghost icon" aria-label="Let it go" on.click={game.end_study()}>
        <Icon name={icons.x}/>
      </button>
    </header>
    <svg viewBox="0 -6 {most_samples + 6} 112" role="img" aria-label="Its last minute of contacts">
      <Threshold verb="joins" level={temper.joins_at} class="yellow"/>
      <Threshold verb="calms" level={temper.calms_at} class="green"/>
      <polyline points={points(study.levels)} fill="none" stroke="#f6ead3" stroke-width="2"/>
      <circle cx={most_samples} cy={height_of(temper.level)} r="4" fill="currentColor"/>
    </svg>
    <p>"Its record of bumps stands at {temper.level}."</p>
  </section>
}

view Threshold(verb: Str, level: Int, ...g) {
  y = height_of(level)
  <g ...>
    <line x1="0" x2={most_samples} y1={y} y2={y} stroke="currentColor" stroke-dasharray="3 4"/>
    <text x="0" y={y - 4} fill="currentColor" font-size="13">"{verb} at {level}"</text>
  </g>
}

fn height_of(level: Int) -> Int { 100 - level * 100 / max_level }

// The newest sample is at the right edge.
fn points(levels: [Int]) -> Text {
  first_x = most_samples - levels.size + 1
  List.filled_by(levels.size, k => "{first_x + k},{height_of(levels[k])}").join(" ")
}

expect points([0, 750, 1500]) == "298,100 299,50 300,0"
