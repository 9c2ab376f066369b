// What's drawn on the ground: the insects, the crops, the flashes and the rain.
import shading { direction, vec2 }
import test_tabs { BrowserTab, css, wait }
import ../body { Body }
import ../field
import ../helpers/picture { Color, color_at, count_near, draw_a_frame }
import ../helpers/pointer { click_at, riverbed }
import ../helpers/readings { food }
import ../helpers/tabs { open_field }
import ../helpers/twin { Twin }
import ../traces { Happening, Trace }

with test_tabs

test "each insect is drawn in green where it stands" {
  set_time_limit(12m)
  tab = open_field(:wind_off)
  var twin = Twin(:wind_off)
  twin.show_when(tab, world => world.seconds() > 3)
  calm = twin.world.population.insects.filter(insect => insect.temper.level == 0)
  for insect in calm[..20] {
    expect color_at(tab, insect.body.at + insect.body.facing * 0.25).is_insect_green()
  }
}

test "each crop comes up where it's planted, and comes out of the basket" {
  set_time_limit(12m)
  tab = open_field(:wind_off)
  patches = [("Grass", riverbed), ("Clover", vec2(-40, 16)), ("Aloe", vec2(40, -20))]
  draw_a_frame(tab)
  for (_, place) in patches {
    expect count_near(tab, place, 3, color => color.is_plant_green()) == 0
  }

  for (crop, place) in patches {
    tab.click(crop)
    click_at(tab, place)
  }

  // The three patches have 172, 232 and 480 leaves.
  expect food(tab) == ["10,116", "884", "884", "0"]
  wait(1s)
  draw_a_frame(tab)
  for (_, place) in patches {
    expect count_near(tab, place, 3, color => color.is_plant_green()) > 12
  }
}

test "a jostled insect's hind legs turn orange, and a plant is gone once it's eaten" {
  set_time_limit(12m)
  tab = open_field(:wind_on)
  var twin = Twin(:wind_on)
  twin.show_when(tab, world => world.seconds() > 2)
  sown = copy twin.world.pasture.leaves
  twin.show_when(tab, world => near_to_joining(world).size >= 10)

  thighs = near_to_joining(twin.world).map(body => body.at + vec2(-0.3, 0.38).rotate(body.facing))
  colors = thighs.map(place => color_at(tab, place))
  expect colors.count(color => color.r > 150 and color.r > color.g + 25) >= 5

  var eaten_bare = List<Vec2>()
  for cell, leaves in twin.world.pasture.leaves {
    if leaves == 0 and sown[cell] > 0 { eaten_bare.push(field.center_of(cell)) }
  }

  // A neighbor's leaves may still hang over a few of them.
  expect eaten_bare[..50].count(place => color_at(tab, place).is_plant_green()) < 8
}

fn near_to_joining(world: World) -> List<Body> {
  world.population.insects
    .filter(insect => not insect.is_gregarious() and not insect.body.is_hopping())
    .filter(insect => insect.temper.level > 750)
    .map(insect => insect.body)
}

fn young_trace(world: World, happening: Happening) -> Trace? {
  world.traces.all.first_where(trace => trace.happening == happening and 0.1 < trace.age < 0.4)
}

fn colors_around(tab: BrowserTab, center: Vec2, radius: F32) -> List<Color> {
  List.filled_by(20, k => color_at(tab, center + direction(F32(k) * 0.314) * radius))
}

test "a bump sparks, joining sends out a yellow ring, and calming a pale blue one" {
  set_time_limit(12m)
  tab = open_field(:wind_on)
  var twin = Twin(:wind_on)
  for happening in [Happening.bump, Happening.joining, Happening.calming] {
    twin.show_when(tab, world => young_trace(world, happening) is not none)
    trace = young_trace(twin.world, happening) else panic("the twin ran until there was one")
    ring = colors_around(
      tab,
      trace.figure.at,
      if happening == :bump { 1.1 } else { trace.age.sqrt() * 4 },
    )
    match happening {
      :bump => expect ring.count(color => color.brightness() > 150 and color.b > 130) >= 3
      :joining => expect ring.count(color => color.r > 170 and color.r > color.b + 80) >= 15
      else => expect ring.count(color => color.b > 150 and color.g > color.r + 30) >= 15
    }

    pasture = twin.world.pasture
    accounts = [pasture.in_basket, pasture.planted, pasture.standing(), pasture.eaten]
    expect food(tab) == accounts.map(leaves => leaves.with_commas())
    expect tab.texts(css(".census .yellow dd")) == ["{twin.world.population.marching()}"]
  }
}

test "a starved insect leaves a gray husk" {
  set_time_limit(12m)
  tab = open_field(:wind_off)
  var twin = Twin(:wind_off)
  twin.show_when(tab, world => world.population.insects.is_empty())
  for husk in twin.world.traces.all.filter(trace => trace.happening == :death).reversed()[..10] {
    color = color_at(tab, husk.figure.at + husk.figure.facing * 0.2)
    expect color.b > 110 and (color.r - color.g).abs() < 25
  }
}

test "rain splashes at the end of a season, and the swarm flies off over the dunes" {
  set_time_limit(12m)
  tab = open_field(:wind_on)
  eastern_dunes = List.filled_by(120, k => vec2(73, F32(k) * 0.5 - 40))
  wait(119s)
  draw_a_frame(tab)
  expect not eastern_dunes.any(place => color_at(tab, place).is_swarm_yellow())
  expect count_near(tab, vec2(-66, 40), 3, color => color.b > 95) == 0

  wait(3.4s)
  draw_a_frame(tab)
  expect eastern_dunes.any(place => color_at(tab, place).is_swarm_yellow())
  expect count_near(tab, vec2(-66, 40), 3, color => color.b > 95) > 0
}
