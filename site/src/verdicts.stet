// The latest trial's verdict, which shows until it's dismissed.
import ./stored_records
import ./trial { Verdict }

pub var showing: Verdict? = none
pub var is_new_best = false

pub fn announce(verdict: Verdict) {
  (@showing, @is_new_best) = (verdict, stored_records.enter(verdict))
}

pub fn dismiss() { @showing = none }
