// What a manager learns from the first attempts.
import icons { Icon }
import locale
import ../../share/direction { isolated }
import ../../src/results { Breakdown, ChoiceCount, Results }

pub view ResultsPanel(prompt: Str, found: Results) {
  <section class="card stack results">
    <span class="eyebrow">"First attempts"</span>
    <h2 class="typed">{prompt}</h2>
    <ul>
      for count in found.overall.counts { <Bar count={count} overall={found.overall}/> }
    </ul>
    <p class="verdict">{verdict(found.overall)}</p>
    if found.rounds.size > 1 { <Rounds rounds={found.rounds}/> }
  </section>
}

view Bar(count: ChoiceCount, overall: Breakdown) {
  live percent = count.first_attempts * 100 / max(overall.first_attempts, 1)

  <li class.right={count.is_right} class.misleading={overall.most_misleading.has(count)}>
    <span>
      <bdi>{count.text}</bdi>
      if count.is_right {
        <span class="mark"><Icon name={icons.check}/>" Right"</span>
      }
    </span>
    <strong class="number">"{count.first_attempts}"</strong>
    <div class="track"><div class="fill" style.width="{@percent}%"></div></div>
  </li>
}

// Shows whether each clarification helped.
view Rounds(rounds: List<Breakdown>) {
  <dl>
    for i, round in rounds key i {
      <dt>
        if i == 0 { "As first posted" } else { "After clarification {i}" }
      </dt>
      <dd>
        if round.first_attempts == 0 {
          "No attempts"
        } else {
          "{round.wrong} of {round.first_attempts} wrong"
        }
      </dd>
    }
  </dl>
}

pub fn verdict(breakdown: Breakdown) -> Text {
  Breakdown { first_attempts, wrong, most_misleading, .. } = breakdown
  if first_attempts == 0 { return "Nobody has tried the question yet." }
  if wrong == 0 { return "Every first attempt so far was right." }

  named = locale.list(most_misleading.map(count => "“{isolated(count.text)}”"))
  drew = if most_misleading.size == 1 {
    "The wrong choice that drew the most was"
  } else {
    "The wrong choices that tied for the most were"
  }

  verb = if wrong == 1 { "was" } else { "were" }
  "{wrong} of {first_attempts.with_noun("first attempt", "first attempts")} {verb} wrong. {drew} {named}."
}
