// The bar along the bottom: what to plant, and where the food has gone.
import icons { Icon }
import ../crops { Crop }
import ../current
import ../hand

pub view Tools() {
  <div class="panel tools" role="group" aria-label="Tools">
    for crop in Crop.all {
      <button
        class="ghost"
        aria-label={crop.label}
        aria-pressed={hand.tool == :seeds(crop)}
        data-tip={tooltip(crop)}
        on.click={hand.choose(:seeds(crop))}
      >
        match crop {
          :grass => <Icon name={icons.sprout}/>
          :clover => <Icon name={icons.clover}/>
          :aloe => <Icon name={icons.flower}/>
        }
        <span>{crop.label}<small>{summary(crop)}</small></span>
      </button>
    }
    <button
      class="ghost"
      aria-label="Lens"
      aria-pressed={hand.tool == :lens}
      data-tip="Pick an insect, and watch its record of bumps rise and fade."
      on.click={hand.choose(:lens)}
    >
      <Icon name={icons.search}/>
      <span>"Lens"<small>"follow one"</small></span>
    </button>
    <label class="wind" data-tip="The wind sows from your basket, and none too wisely.">
      <input
        type="checkbox"
        role="switch"
        checked={current.world.is_wind_sowing}
        on.change={current.toggle_wind()}
      />
      "Wind sows"
    </label>
  </div>
}

table summary(crop: Crop) -> Str {
  :grass  => "wide and thin"
  :clover => "hardier, thicker"
  :aloe   => "a rich clump"
}

table tooltip(crop: Crop) -> Str {
  :grass  => "Keeps them apart, but takes only on dark, damp ground, and never where it's barren."
  :clover => "Takes some way beyond the damp, but on barren ground only where it's damp. Plant several at once, or they'll all come to one."
  :aloe   => "Takes anywhere, even on barren ground, and draws a crowd from far around."
}

pub view FoodAccounts() {
  live in_basket = current.world.pasture.in_basket
  live planted = current.world.pasture.planted
  live standing = current.world.pasture.standing()
  live eaten = current.world.pasture.eaten

  <dl class="panel figures food" aria-label="Leaves">
    <div class="basket"><dt>"Basket"</dt><dd>{@in_basket.with_commas()}</dd></div>
    <div><dt>"Planted"</dt><dd>{@planted.with_commas()}</dd></div>
    <div class="equals"><dt>"Standing"</dt><dd>{@standing.with_commas()}</dd></div>
    <div class="plus"><dt>"Eaten"</dt><dd>{@eaten.with_commas()}</dd></div>
  </dl>
}
