// What a notice's screen says first, if it has other editions.
import icons { Icon }
import locale
import ../../src/differences { Differences }
import ../../src/reading { Comparison, ShownNotice }
import ./parts { Written }

pub view EditionNotes(notice: ShownNotice) {
  if notice.is_replaced {
    <div class="alert primary out-of-date">
      <Icon name={icons.archive}/>
      <div>
        <strong>"This edition is out of date."</strong>
        <p>
          if notice.latest_id is some(latest_id) {
            <a href="/notices/{latest_id}">"Read the latest edition"</a>
          } else {
            "The latest edition isn't for your team."
          }
        </p>
      </div>
    </div>
  }
  if notice.version.wording.what_changed is some(text) {
    <aside class="what-changed">
      <strong class="eyebrow">"What changed"</strong>
      <Written class="reason" text={text}/>
      if notice.acknowledged_earlier is some(earlier) {
        <p class="byline">
          "You acknowledged edition {earlier.edition} on {locale.date_time(earlier.at)}."
        </p>
      }
      if notice.comparison is some(comparison) { <SeeDifferences comparison={comparison}/> }
    </aside>
  }
}

view SeeDifferences(comparison: Comparison) {
  <details class="differences">
    <summary class="primary">"See the differences"</summary>
    <div class="stack">
      if comparison.differences is some(found) {
        <p class="byline">"Compared with edition {comparison.edition}"</p>
        <DifferenceLists found={found}/>
      } else {
        <p>
          "Edition {comparison.edition} isn't for your team, so this one can't be compared with it."
        </p>
      }
    </div>
  </details>
}

view DifferenceLists(found: Differences) {
  if found == Differences {} {
    <p>"The title and the text are the same."</p>
  }
  if found.have_lines_moved {
    <p><strong>"Lines have moved, or repeat differently. Read the whole text."</strong></p>
  }
  if found.earlier_title is some(title) {
    <div><h2>"Earlier title"</h2><p class="written typed">{title}</p></div>
  }
  <LineList class="no-longer-says" heading="No longer says" lines={found.no_longer_says}/>
  <LineList class="now-says" heading="Now says" lines={found.now_says}/>
}

view LineList(heading: Str, lines: List<Text>, ...div) {
  if lines.is_empty() { return }
  <div ...>
    <h2>{heading}</h2>
    <ul aria-label={heading}>
      for line in lines { <li class="written typed">{line}</li> }
    </ul>
  </div>
}
