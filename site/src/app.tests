// The page without a GPU.
import test_tabs { open_tab, wait }
import ./helpers/picture { count_near, draw_a_frame }
import ./helpers/pointer { click_at, riverbed }
import ./helpers/tabs { open_field }

with test_tabs

test "a browser with no GPU is told so" {
  expect open_tab("/").is_visible("This page needs a browser with WebGPU.")
}

test "the field outlasts the loss of the GPU" {
  set_time_limit(12m)
  tab = open_field(:wind_off)
  wait(400ms)
  tab.click("Aloe")
  click_at(tab, riverbed)
  tab.lose_gpu(missing_for: 1s)
  wait(3s)
  draw_a_frame(tab)
  expect count_near(tab, riverbed, 3, color => color.is_plant_green()) > 12
}
