// What a notice's screen says first, if it has other editions.
import icons { Icon }
import locale
import ../../src/reading { ShownNotice }

pub view EditionNotes(notice: ShownNotice) {
  if notice.is_replaced {
    <div class="alert primary out-of-date">
      <Icon name={icons.archive}/>
      <div>
        <strong>"This edition is out of date."</strong>
        <p>
          if notice.latest_id is some(latest_id) {
            <a href="/notices/{latest_id}">"Read the latest edition"</a>
          } else {
            "The latest edition isn't for your team."
          }
        </p>
      </div>
    </div>
  }
  if notice.version.wording.what_changed is some(text) {
    <aside class="what-changed">
      <strong class="eyebrow">"What changed"</strong>
      <p class="written">{text}</p>
      if notice.acknowledged_earlier is some(earlier) {
        <p class="byline">
          "You acknowledged edition {earlier.edition} on {locale.date_time(earlier.at)}."
        </p>
      }
    </aside>
  }
}
