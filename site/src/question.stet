// The question that a member of staff answers to acknowledge a notice.
import calls
import icons { Icon }
import locale
import ../../src/answering
import ../../src/reading { ShownNotice }
import ../../src/saved/answer_rows { Acknowledgement }

pub view Question(notice: ShownNotice) {
  // The button that had the focus goes when they're right, and the tabindex keeps the focus here.
  <section class="card stack question" tabindex="-1">
    <span class="eyebrow">"One question"</span>
    <h2 id="prompt" class="typed">{notice.version.wording.prompt}</h2>
    if notice.acknowledgement is some(acknowledgement) {
      <Acknowledged notice={notice} acknowledgement={acknowledgement}/>
    } else {
      <ChoicesForm notice={notice}/>
    }
  </section>
}

view ChoicesForm(notice: ShownNotice) {
  var picked: Int? = none
  live decision = calls.deciding_on(notice.version)

  // Once they pick again, being told "not that one" would seem to be about the new choice.
  live was_just_wrong = @picked is none and not notice.wrong_choices.is_empty()

  fn send() {
    choice = @picked else fail calls.invalid("Pick one of the choices.")
    _ = await Server.answering.pick(notice.id, @decision.seen, choice)
    if @picked == choice { @picked = none }
  }

  <form data-never-store="" on.submit={await send()}>
    <div class="choices" role="radiogroup" aria-labelledby="prompt">
      for choice in notice.version.wording.choices {
        is_wrong = notice.wrong_choices.has(choice.id)
        <label class="choice" class.wrong={is_wrong}>
          <input
            type="radio"
            name="choice"
            aria-label={choice.text}
            checked={@picked == choice.id}
            disabled={is_wrong}
            on.change={@picked = choice.id}
          />
          <span class="choice-text typed">{choice.text}</span>
          if is_wrong { <Icon name={icons.x}/> }
        </label>
      }
    </div>
    <p role="status" class={if @was_just_wrong { "alert" } else { "muted" }}>
      if @was_just_wrong {
        "Not that one. Have another look at the notice and try again, or ask about it below."
      } else {
        "Pick the right choice to acknowledge this notice. You can try again if you need to."
      }
    </p>
    <button class="primary">"Acknowledge"</button>
  </form>
}

view Acknowledged(notice: ShownNotice, acknowledgement: Acknowledgement) {
  for choice in notice.version.wording.choices if choice.id == acknowledgement.choice {
    <p class="choice right">
      <Icon name={icons.circle_check}/><span class="choice-text typed">{choice.text}</span>
    </p>
  }
  <p role="status">
    if notice.is_replaced { "That was right for this edition." } else { "That's right." }
    " You acknowledged this on {locale.date_time(acknowledgement.at)}."
  </p>
  <div><a class="button" href="/"><Icon name={icons.arrow_left}/>"Back to the board"</a></div>
}
