// The bar along the top: the season, the advice, and how the insects are faring.
import ../advice
import ../current
import ../score

pub view Calendar() {
  live number = current.world.season.number
  live climate = current.world.season.climate()
  live left = current.world.season.seconds_left()

  <hgroup class="panel calendar">
    <h1>"When Grasshoppers Touch"</h1>
    <p>
      "Season {@number}"
      if @number <= score.seasons { " of {score.seasons}" }
      " · {@climate.title} · "
      <span>"rain in {@left / 60}:{(@left % 60).zero_pad(2)}"</span>
    </p>
  </hgroup>
}

pub view Advice() {
  live line: Text = advice.for_world(current.world)

  <p class="panel advice"><span>{@line}</span></p>
}

pub view Census() {
  live marching = current.world.population.marching()
  live green = current.world.population.insects.size - @marching
  live famished = current.world.population.famished()
  live starved = current.world.starved_this_season

  <dl class="panel figures census" aria-label="Insects">
    <div class="green"><dt>"Solitary"</dt><dd>"{@green}"</dd></div>
    <div class="yellow"><dt>"Marching"</dt><dd>"{@marching}"</dd></div>
    <div><dt>"Famished"</dt><dd>"{@famished}"</dd></div>
    <div><dt>"Starved"</dt><dd>"{@starved}"</dd></div>
  </dl>
}
