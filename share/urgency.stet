// The order of what someone has to acknowledge, both on their board and in their record.
import time

// Those with a due date come first, and then those that have waited longest.
pub fn sort_key(due: time.Date?, posted_at: Moment) -> (Bool, time.Date, Moment) {
  (due is none, due else time.date(posted_at), posted_at)
}
