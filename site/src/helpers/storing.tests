// Helpers for what's in a tab's storage.
import test_tabs { BrowserTab }
import ../records { Record }

// A test's worker takes many seconds over a mark, so most tests begin with the marks that they
// need.
pub fn with_marks(tab: BrowserTab) -> BrowserTab {
  tab.store(:local, "mark/1/wide", `{"edition":2,"score":{"floors":12,"fire":91,"added":92090}}`)
  tab.store(:local, "mark/1/tall", `{"edition":2,"score":{"floors":12,"fire":86,"added":93164}}`)
  tab.store(:local, "mark/2/wide", `{"edition":2,"score":{"floors":11,"fire":88,"added":92607}}`)
  tab
}

pub fn put(tab: BrowserTab, record: Record) { tab.store(:local, key_for(record), record.text()) }

pub fn key_for(record: Record) -> Text {
  (id, score) = (record.id(), record.score())
  "best/{id.seed}/{id.shape.name}/{score.floors}-{score.fire}-{score.added}"
}

pub fn record_keys(tab: BrowserTab) -> List<Text> {
  tab.stored_keys(:local).filter(key => key.starts_with("best/"))
}
