// A notice's editions, for managers.
import icons { Icon }
import locale
import ../../src/history { Edition }
import ./parts { Written }

pub view HistoryPanel(shown_id: Text, editions: List<Edition>) {
  <section class="card stack history">
    <h2>"History"</h2>
    <ol>
      for edition in editions {
        <Entry edition={edition} is_shown={edition.id == shown_id}/>
      }
    </ol>
  </section>
}

view Entry(edition: Edition, is_shown: Bool) {
  <li aria-current={if is_shown { "page" }}>
    if is_shown {
      <strong>"Edition {edition.number}"</strong>
    } else {
      <a href="/notices/{edition.id}">"Edition {edition.number}"</a>
    }
    <span class="byline">
      <bdi>{edition.writer}</bdi>" · {locale.moment_date(edition.posted_at)}"
    </span>
    if edition.what_changed is some(text) { <Written class="reason" text={text}/> }
    <p class="outcome">
      "{edition.acknowledged} acknowledged · "
      if edition.first_attempts == 0 {
        "No attempts"
      } else {
        "{edition.wrong} of {edition.first_attempts.with_noun("first attempt", "first attempts")} wrong"
      }
    </p>
  </li>
}

// Nothing on the board leads to a replaced edition, so what's waiting there would be missed.
pub view WaitingElsewhere(shown_id: Text, editions: List<Edition>) {
  live waiting = editions.filter(edition => edition.id != shown_id and edition.waiting > 0)

  if @waiting.is_empty() { return }
  <div class="alert primary waiting-elsewhere">
    <Icon name={icons.message_circle_question_mark}/>
    <div>
      for edition in @waiting {
        <p>
          <a href="/notices/{edition.id}#asked">
            "{edition.waiting.with_noun("question", "questions")} to reply to on edition {edition.number}"
          </a>
        </p>
      }
    </div>
  </div>
}
