// A notice as it's pinned on the board.
import icons { Icon }
import locale
import ../../share/direction { has_right_to_left }
import ../../src/board { Card, Progress }
import ./parts { Byline, DueBadge, EditionBadges, NewsBadge, UnclearBadge, Written }

// A card that `is_done` takes less room, and leaves out its due date.
pub view NoticeCard(card: Card, is_done: Bool, waiting: Int = 0, children: view()) {
  <li class="paper">
    <span class="eyebrow">{card.audience}</span>
    <h3 class="typed"><a href="/notices/{card.id}">{card.title}</a></h3>
    <Byline name={card.writer} at={card.posted_at}/>
    if not is_done { <Excerpt text={card.excerpt}/> }
    <div class="row badges">
      <EditionBadges edition={card.edition} is_replaced={card.is_replaced}/>
      if card.acknowledged_at is some(at) {
        <span class="badge success">
          <Icon name={icons.check}/>{locale.moment_date(at, :month_and_day)}
        </span>
      }
      if card.is_unclear {
        <UnclearBadge/>
      } else if card.is_clarified and card.unread is none {
        <span class="badge">"Clarified"</span>
      }
      <NewsBadge unread={card.unread}/>
      if waiting > 0 { <span class="badge primary">"{waiting} to reply to"</span> }
      if not is_done { <DueBadge due={card.due}/> }
    </div>
    children()
  </li>
}

// Its lines are run together to save room, unless they may run in different directions.
view Excerpt(text: Str) {
  if has_right_to_left(text) {
    <Written
      class="excerpt muted"
      text={text.lines().filter(line => not line.is_blank()).join("\n")}
    />
  } else {
    <p class="excerpt muted">{text}</p>
  }
}

pub view ProgressBar(progress: Progress) {
  total = progress.acknowledged + progress.outstanding

  <div class="progress">
    <div class="track">
      <div class="fill" style.width="{progress.acknowledged * 100 / max(total, 1)}%"></div>
    </div>
    if total == 0 {
      "No staff get this notice yet"
    } else {
      "{progress.acknowledged} of {total} acknowledged"
    }
  </div>
}
