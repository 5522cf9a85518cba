// The first screen. Staff see what they have to acknowledge, and managers see what needs them.
import icons { Icon }
import ../../share/urgency
import ../../src/account
import ../../src/board { Card, Overview, Progress }
import ./layout { Shell }
import ./notice_card { NoticeCard, ProgressBar }

view BoardScreen() at "/" in Shell {
  live me = await Server.account.me()
  live cards = await Server.board.mine()

  <title>"Notice board"</title>
  if @me.is_manager { <ManagerBoard/> } else { <StaffBoard cards={@cards}/> }
}

view StaffBoard(cards: List<Card>) {
  live to_do = cards
    .filter(card => card.acknowledged_at is none)
    .sorted_by(card => urgency.sort_key(card.due, card.posted_at))
  live done = cards.filter(card => card.acknowledged_at is not none)

  <header>
    <hgroup>
      <h1>"Notice board"</h1>
      <p>
        if cards.is_empty() {
          "Nothing has been posted for you yet."
        } else if @to_do.is_empty() {
          "You've acknowledged everything."
        } else {
          "You have {@to_do.size.with_noun("notice", "notices")} to acknowledge."
        }
      </p>
    </hgroup>
  </header>
  <Cards heading="To acknowledge" cards={@to_do} class="to-do"/>
  <Cards
    heading="New since you acknowledged"
    cards={@done.filter(card => card.unread is not none)}
    class="updated"
  />
  <Cards heading="Acknowledged" cards={@done.filter(card => card.unread is none)} class="done"/>
}

view Cards(heading: Str, cards: List<Card>, ...ul) {
  if cards.is_empty() { return }
  <h2>{heading}</h2>
  <ul class="pinned" ...>
    for card in cards {
      <NoticeCard card={card} is_done={card.acknowledged_at is not none}/>
    }
  </ul>
}

view ManagerBoard() {
  live overview = Server.board.overview()

  <header>
    <h1>"Notice board"</h1>
    <a class="button primary" href="/new"><Icon name={icons.plus}/>"New notice"</a>
  </header>
  match @overview {
    none => <div class="skeleton" style.height="6rem"></div>
    some(found) if found.notices.is_empty() => <p class="empty">
      "Post a notice with one question about it. The wrong answers will show you what was unclear."
    </p>
    some(found) => {
      <Figures overview={found}/>
      <div class="stages">
        for stage in Stage.all {
          <StageColumn stage={stage} notices={found.notices.filter(it => stage_of(it) == stage)}/>
        }
      </div>
    }
  }
}

table Stage | heading: Str         | if_empty: Str {
  attention | "Needs you"          | "Nothing to clarify or reply to."
  waiting   | "Waiting for staff"  | "No notices here."
  finished  | "Nobody outstanding" | "No notices here."
}

fn stage_of(progress: Progress) -> Stage {
  if progress.card.is_unclear or progress.waiting > 0 { return :attention }
  if progress.outstanding > 0 { :waiting } else { :finished }
}

view Figures(overview: Overview) {
  <dl class="figures card">
    <div>
      <dt>"Marked unclear"</dt><dd>"{overview.notices.count(it => it.card.is_unclear)}"</dd>
    </div>
    <div><dt>"Waiting for a reply"</dt><dd>"{overview.notices.sum(it => it.waiting)}"</dd></div>
    <div><dt>"Staff outstanding"</dt><dd>"{overview.people_outstanding}"</dd></div>
  </dl>
}

view StageColumn(stage: Stage, notices: List<Progress>) {
  <div class="stack stage-{stage.name}">
    <h2>{stage.heading}</h2>
    if notices.is_empty() { <p class="vacant muted">{stage.if_empty}</p> }
    <ul class="pinned">
      for progress in notices key progress.card.id {
        <NoticeCard
          card={progress.card}
          is_done={progress.outstanding == 0}
          waiting={progress.waiting}
        >
          <ProgressBar progress={progress}/>
        </NoticeCard>
      }
    </ul>
  </div>
}
