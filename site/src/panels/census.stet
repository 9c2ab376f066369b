// The bar along the top: the season, and how the insects are faring.
import ../advice
import ../game

pub view Calendar() {
  live number = game.world.season.number
  live climate = game.world.season.climate()
  live left = game.world.season.seconds_left()

  <hgroup class="panel calendar">
    <h1>"When Grasshoppers Touch"</h1>
    <p>
      "Season {@number} · {@climate.title} · "
      <span>"rain in {@left / 60}:{(@left % 60).zero_pad(2)}"</span>
    </p>
  </hgroup>
}

pub view Advice() {
  live line: Text = advice.for_world(game.world)

  <p class="panel advice">{@line}</p>
}

pub view Census() {
  live marching = game.world.population.marching()
  live green = game.world.population.insects.size - @marching
  live famished = game.world.population.famished()
  live starved = game.world.starved_this_season

  <dl class="panel figures census" aria-label="Insects">
    <div class="green"><dt>"Solitary"</dt><dd>"{@green}"</dd></div>
    <div class="yellow"><dt>"Marching"</dt><dd>"{@marching}"</dd></div>
    <div><dt>"Famished"</dt><dd>"{@famished}"</dd></div>
    <div><dt>"Starved"</dt><dd>"{@starved}"</dd></div>
  </dl>
}
