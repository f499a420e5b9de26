// Helpers for what's in a tab's storage.
import json
import test_tabs { BrowserTab }
import ../records { Record }
import ../trial

pub fn mark_text(floors: Int, fire: Int, added: Int, edition: Int = trial.edition) -> Text {
  json.fill(`{"edition":?,"score":{"floors":?,"fire":?,"added":?}}`, edition, floors, fire, added)
}

// A test's worker takes many seconds over a mark, so most tests begin with the marks that they
// need.
pub fn with_marks(tab: BrowserTab) -> BrowserTab {
  tab.store(:local, "mark/1/wide", mark_text(12, 91, 92_090))
  tab.store(:local, "mark/1/tall", mark_text(12, 86, 93_164))
  tab.store(:local, "mark/2/wide", mark_text(11, 88, 92_607))
  tab
}

pub fn put(tab: BrowserTab, record: Record) { tab.store(:local, key_for(record), record.text()) }

pub fn key_for(record: Record) -> Text {
  (id, score) = (record.id(), record.score())
  "best/{id.seed}/{id.shape.name}/{score.floors}-{score.fire}-{score.added}"
}

pub fn record_keys(tab: BrowserTab) -> List<Text> {
  tab.stored_keys(:local).filter(key => key.starts_with("best/"))
}
