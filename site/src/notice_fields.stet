// The fields of the forms in writing_screens.stet.
import editing { Draft }
import icons { Icon }
import ../../share/limits { max_choices, min_choices }
import ../../src/posting { Details }
import ../../src/saved/notice_rows { Addressing }
import ../../src/teams { Team }
import ./layout { Field }

// `is_fixed` locks the wording and the right choice.
pub view NoticeFields(
  edit details: Draft<Details>,
  all_teams: List<Team>,
  is_fixed: Bool,
  is_revision: Bool,
) {
  <fieldset class="card stack" disabled={is_fixed} aria-labelledby="notice-heading">
    <h2 id="notice-heading">"The notice"</h2>
    if is_revision {
      <div>
        <label>
          "What changed"
          <textarea
            class="brief"
            aria-label="What changed"
            value={edit @details.wording.what_changed}
            required
          ></textarea>
          <small>"Staff read this first, before they answer."</small>
        </label>
      </div>
    }
    <Field label="Title" value={edit @details.wording.title} required/>
    <div>
      <label>
        "What people need to do" <textarea value={edit @details.wording.body} required></textarea>
      </label>
    </div>
  </fieldset>
  <fieldset class="card stack" disabled={is_fixed} aria-labelledby="question-heading">
    <hgroup>
      <h2 id="question-heading">"Its one question"</h2>
      <p>
        "Ask what people should do, and make each wrong choice a likely misreading. It can't change once anyone has tried it."
      </p>
    </hgroup>
    <Field label="Question" value={edit @details.wording.prompt} required/>
    <ChoiceFields details={edit @details}/>
  </fieldset>
  <AddressingFields addressing={edit @details.addressing} all_teams={all_teams}/>
}

view ChoiceFields(edit details: Draft<Details>) {
  live count = @details.wording.choices.size

  <div class="choices">
    for i, choice in @details.wording.choices {
      <div class="choice">
        <div>
          <input
            aria-label="Choice {i + 1}"
            placeholder="Choice {i + 1}"
            dir="auto"
            value={edit @details.wording.choices[i].text}
            required
          />
        </div>
        <label>
          <input
            type="radio"
            aria-label="Choice {i + 1} is right"
            value={choice.id.text()}
            checked={edit @details.right_choice}
          />
          "Right"
        </label>
        <button
          type="button"
          class="ghost icon"
          aria-label="Remove choice {i + 1}"
          disabled={@count <= min_choices}
          on.click={_ = @details.wording.choices.remove(i)}
        >
          <Icon name={icons.x}/>
        </button>
      </div>
    }
    if @count < max_choices {
      <button
        type="button"
        class="ghost add"
        on.click={@details.wording.choices.add().id.set(Random.below(1 << 50))}
      >
        <Icon name={icons.plus}/>"Add a choice"
      </button>
    }
  </div>
}

view AddressingFields(edit addressing: Draft<Addressing>, all_teams: List<Team>) {
  // These stay until they're unticked, since dropping one could send the notice to everyone.
  live removed_teams = @addressing.team_ids
    .filter(ticked => not all_teams.any(team => team.id == ticked.text()))
    .map(ticked => Team { id: ticked.text(), name: "A team that was removed" })

  <fieldset class="card stack" aria-labelledby="audience-heading">
    <hgroup>
      <h2 id="audience-heading">"Who it's for"</h2>
      <p>
        if all_teams.is_empty() and @removed_teams.is_empty() {
          "It goes to all staff. To post to just some of them, add teams under People."
        } else {
          "It goes to all staff, unless you tick some teams."
        }
      </p>
    </hgroup>
    <div class="row teams">
      for team in all_teams + @removed_teams {
        <label>
          <input type="checkbox" value={team.id} checked={edit @addressing.team_ids}/>
          <span class="typed">{team.name}</span>
        </label>
      }
    </div>
    <Field label="Acknowledge by (optional)" class="due" type="date" value={edit @addressing.due}/>
  </fieldset>
}
