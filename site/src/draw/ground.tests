import test_tabs { css }
import ../helpers/picture { Color, color_at, count_near, draw_a_frame }
import ../helpers/pointer { aim_under_marker, click_at, high_ground, point_at, riverbed }
import ../helpers/readings { food }
import ../helpers/tabs { open_field, open_paused_field, skip_ahead }
import ../helpers/twin { Twin }
import ../rules/grid { Cell, cell_count }
import ../world { World }

with test_tabs

test "the riverbed is dark and has a stream, the high ground is pale, and the dunes are red" {
  set_time_limit(12m)
  tab = open_field(:wind_off)
  draw_a_frame(tab)
  expect color_at(tab, riverbed).brightness() < 70
  expect color_at(tab, high_ground).brightness() > 85
  stream = List.filled_by(30, k => color_at(tab, vec2(0, 3 + F32(k) / 3)))
  expect stream.any(color => color.b > color.r + 40)
  dune = color_at(tab, vec2(-71, 40))
  expect dune.r > dune.g + 20
}

test "a scar stays red until the rain, and then turns gray" {
  set_time_limit(12m)
  tab = open_paused_field(:wind_off)
  tab.press("3")
  click_at(tab, vec2(-36, -12))
  point_at(tab, high_ground)

  // The stream hides nearly half of the ground here.
  place = vec2(-37, -13)
  skip_ahead(tab, 116)
  draw_a_frame(tab)
  expect tab.has_text(css(".calendar p"), "rain in 0:04")
  expect count_near(tab, place, 2, color => color.is_raw_clay()) >= 25
  expect count_near(tab, place, 2, color => color.is_gray()) < 5

  skip_ahead(tab, 4)
  draw_a_frame(tab)
  expect tab.has_text(css(".calendar p"), "rain in 2:00")
  expect count_near(tab, place, 2, color => color.is_raw_clay()) == 0
  expect count_near(tab, place, 2, color => color.is_gray()) >= 25

  aim_under_marker(tab, place)
  for key in ["1", "s"] { tab.press(key) }
  expect food(tab)[0] == "11,000"
}

type Ground = unspoilt | scarred | barren

fn ground_of(world: World, cell: Cell) -> Ground {
  if world.barrens.has(cell) { return :barren }
  if world.history.wear.footfalls[cell] >= 44 { :scarred } else { :unspoilt }
}

fn Ground.seen_in(color: Color) -> Ground {
  if color.r * 10 > color.g * 16 { :scarred } else if color.is_gray() { :barren } else { :unspoilt }
}

// The middles of the cells of one kind that have no food on or beside them, and no stream.
fn open_places(world: World, ground: Ground, is_damp: Bool) -> List<Vec2> {
  List.filled_by(cell_count, cell => field.center_of(cell)).filter(place => {
    moisture = soil.moisture(place, world.season.drought())
    field.is_well_inside(place)
      and ground_of(world, field.cell_at(place)) == ground
      and (if is_damp { moisture > 0.03 } else { moisture < -0.03 })
      and (place.y - soil.river_y(place.x)).abs() > 6
      and field.cells_within(place, 3).all(cell => world.pasture.leaves[cell] == 0)
  })
}

test "barren, scarred and unspoilt ground each have their own color, and are darker where damp" {
  set_time_limit(12m)
  tab = open_paused_field(:wind_on)
  var twin = Twin(:wind_on)
  twin.show_after(tab, 220)

  for ground in Ground.all {
    var brightness = List<Int>()
    for is_damp in [false, true] {
      places = open_places(twin.world, ground, is_damp)
      colors = List.filled_by(20, k => color_at(tab, places[k * places.size / 20]))

      // An insect or a stone may be in the way.
      expect colors.count(color => Ground.seen_in(color) == ground) >= 15
      brightness.push(colors.map(color => color.brightness()).sorted()[10])
    }

    expect brightness[0] > brightness[1] + 30
  }
}

test "a late band leaves pale tracks on barren ground, which fade, and it still looks barren" {
  set_time_limit(20m)
  tab = open_paused_field(:wind_on)
  var twin = Twin(:wind_on)
  twin.show_after(tab, 4 * 120 + 56)
  stripped = List
    .filled_by(cell_count, cell => Cell(cell))
    .filter(cell => twin.world.history.footprints[12].footfalls[cell] >= 44)
  expect (stripped.size, stripped.count(cell => twin.world.barrens.has(cell))) == (182, 166)

  // Outbreak 13's band crossed the first two sets of places, and nobody has lately crossed the
  // last.
  var brightness = List<Int>()
  ages: List<(F32, F32)> = [(0, 6), (12, 30), (60, 600)]
  for (least, most) in ages {
    places = open_places(twin.world, :barren, true).filter(place => {
      age = twin.world.seconds() - twin.world.history.tracks[field.cell_at(place)].seconds
      least <= age < most and (age >= 60 or stripped.has(field.cell_at(place)))
    })

    colors = List.filled_by(12, k => color_at(tab, places[k * places.size / 12]))
    expect places.size >= 12 and colors.count(color => Ground.seen_in(color) == :barren) >= 9
    brightness.push(colors.map(color => color.brightness()).sorted()[6])
  }

  expect brightness[0] > brightness[1] + 15 and brightness[1] > brightness[2] + 10
}
