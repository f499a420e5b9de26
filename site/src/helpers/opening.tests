// Helpers for opening the page.
import test_tabs { BrowserTab, open_blank_tab, wait }
import ../records { Record }
import ./storing { put, with_marks }

// A tab with no page yet, so that its storage or its device can still be set up. The GPU is slow in
// tests, so it only draws when it's asked to `look`. The usual canvas is 612 pixels high, and on a
// smaller one a swimmer's hair is under a pixel wide.
pub fn tab_with_gpu(width: Int = 1000, height: Int = 760) -> BrowserTab {
  tab = open_blank_tab()
  tab.add_gpu()
  tab.resize(width, height)
  tab.set_frame_rate(5)
  tab.set_gpu_drawing(false)
  tab
}

// The same with a GPU that's a second late. Until then the town isn't drawn, and stays at tick 720.
pub fn tab_with_late_gpu(width: Int, height: Int) -> BrowserTab {
  tab = tab_with_gpu(width, height)
  tab.lose_gpu(missing_for: 1s)
  tab
}

// A tab whose town has had its first frames.
pub fn open_town(width: Int = 1000, height: Int = 760) -> BrowserTab {
  tab = tab_with_gpu(width, height)
  tab.visit("/")
  wait(400ms)
  tab
}

// A tab with no GPU, in a browser that has these records.
pub fn open_with(kept: [Record]) -> BrowserTab {
  tab = with_marks(open_blank_tab())
  for record in kept { put(tab, record) }
  tab.visit("/")
  tab
}
