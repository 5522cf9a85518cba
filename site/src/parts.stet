// Small pieces that several screens draw.
import icons { Icon }
import locale
import time
import widgets/relative_time { RelativeTime }
import ../../src/news

// Due dates go by the reader's own calendar.
var today = locale.local_date(Clock.now())

task follow_the_date {
  loop {
    await sleep(1m)
    @today = locale.local_date(Clock.now())
  }
}

pub view DueBadge(due: time.Date?) {
  day = due else return

  if @today is some(today) and day < today {
    <span class="badge danger">"Was due {locale.date(day, :month_and_day)}"</span>
  } else if @today == day {
    <span class="badge primary">"Due today"</span>
  } else {
    <span class="badge">"Due {locale.date(day, :month_and_day)}"</span>
  }
}

// Text that may have several lines. Each is a block, since otherwise Chromium lets one line's
// direction reorder the numbers that begin the next.
pub view Written(text: Str, ...p) {
  <p class="written" ...>
    for i, line in text.lines() key i { <span class="typed">"{line}\n"</span> }
  </p>
}

pub view Byline(name: Str, at: Moment) {
  <span class="byline"><bdi>{name}</bdi>" · " <RelativeTime at={at} is_past={true}/></span>
}

// A notice that has never been revised needs no number.
pub view EditionBadges(edition: Int, is_replaced: Bool) {
  if edition > 1 or is_replaced { <span class="badge">"Edition {edition}"</span> }
  if is_replaced { <span class="badge">"Replaced"</span> }
}

pub view UnclearBadge() {
  <span class="badge warning"><Icon name={icons.triangle_alert}/>"Unclear"</span>
}

pub view NewsBadge(unread: news.Kind?) {
  if unread is some(kind) { <span class="badge primary">"New {kind.name}"</span> }
}
