import shading { vec2 }
import test_tabs { css, open_tab, wait }
import ./viewer { color_at, draw_a_frame, open_field }
import ./world { World }

with test_tabs

const riverbed = vec2(0, 8)
const high_ground = vec2(10, -36)

test "a browser with no GPU is told so" {
  expect open_tab("/").is_visible("This page needs a browser with WebGPU.")
}

test "the riverbed is dark, the high ground is pale, and the dunes are red" {
  tab = open_field()
  draw_a_frame(tab)
  expect color_at(tab, riverbed).brightness() < 70
  expect color_at(tab, high_ground).brightness() > 85
  dune = color_at(tab, vec2(-71, 40))
  expect dune.r > dune.g + 20
}

test "each insect is drawn in green where it stands" {
  tab = open_field()
  wait(1s)
  draw_a_frame(tab)

  var twin = World(1)
  for _ in 0..36 { twin.step() }
  resting =
    twin.population.insects.filter(insect => insect.body.paces < 0.05 and insect.temper.level == 0)
  for insect in resting[..10] { expect color_at(tab, insect.body.at).is_insect_green() }
}
