import test_tabs { open_tab, wait }
import ./looking { brightness, color, colors_along, is_fiery, is_snow, look, open_town }

with test_tabs

test "a browser with no GPU is told so" {
  tab = open_tab("/")
  wait(1s)
  expect tab.is_visible("This page needs WebGPU.")
}

test "the town has snow, houses with lit windows, and firs" {
  set_time_limit(2m)
  tab = open_town()
  look(tab)
  expect is_snow(color(tab, 12.5, 6.5))
  expect is_fiery(color(tab, 8.05, 2.55)) or is_fiery(color(tab, 8.6, 2.55))
  expect colors_along(tab, (2.6, 1.0), (2.6, 1.7), 8).any(it => it.g > it.r + 10 and it.b < 90)
}

test "night is darker than day, but isn't black" {
  set_time_limit(2m)
  tab = open_town()
  wait(50s)
  look(tab)
  night = brightness(color(tab, 0.5, 20.5))
  wait(100s)
  look(tab)
  expect 25 < night < brightness(color(tab, 0.5, 20.5)) / 2
}
