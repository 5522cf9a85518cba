// One notice. Staff get its question, and managers get its results.
import icons { Icon }
import router
import ../../src/account
import ../../src/discussion { Discussion }
import ../../src/history
import ../../src/news
import ../../src/reading { ShownNotice, SignedText }
import ../../src/results
import ../../src/roster
import ./discussion_panel { DiscussionPanel }
import ./edition_notes { EditionNotes }
import ./history_panel { HistoryPanel, WaitingElsewhere }
import ./layout { Shell }
import ./notice_actions { ActionsMenu, Clarify }
import ./parts { Byline, DueBadge, EditionBadges, UnclearBadge, Written }
import ./question { Question }
import ./results_panel { ResultsPanel, verdict }
import ./roster_panel { RosterPanel }

view NoticeScreen(id: Text) at "/notices/{id}" in Shell {
  live me = await Server.account.me()
  live notice = await Server.reading.open(id)
  live talk = await Server.discussion.of(id)

  task mark_news_read {
    restart on @notice.unread

    if @notice.unread is some(latest) { Server.news.mark_read(id, latest.stamp) }
  }

  <title>{@notice.version.wording.title}</title>
  if @me.is_manager {
    <ManagerView notice={@notice} talk={@talk}/>
  } else {
    <StaffView notice={@notice} talk={@talk}/>
  }
}

view StaffView(notice: ShownNotice, talk: Discussion) {
  <div class="reading stack">
    <EditionNotes notice={notice}/>
    <Paper notice={notice} is_done={notice.acknowledgement is not none}/>
    if notice.acknowledgement is not none or not notice.is_archived { <Question notice={notice}/> }
    <DiscussionPanel notice={notice} talk={talk} is_manager={false}/>
  </div>
}

view ManagerView(notice: ShownNotice, talk: Discussion) {
  live found = Server.results.of(notice.id)
  live people = Server.roster.of(notice.id)
  live editions = Server.history.of(notice.id)

  // On a phone those three are drawn above the discussion, and push it away from a link to it.
  task follow_link_to_discussion {
    await until @found is not none and @people is not none and @editions is not none
    if router.fragment() == "asked" { Window.scroll_to("asked") }
  }

  <EditionNotes notice={notice}/>
  if @editions is some(editions) {
    <WaitingElsewhere shown_id={notice.id} editions={editions}/>
  }
  if notice.is_unclear and not notice.is_archived {
    <div class="alert warning">
      <Icon name={icons.triangle_alert}/>
      <div>
        <strong>
          "Wrong first attempts reached a third, so this is marked unclear until you clarify it."
        </strong>
        <p>
          if notice.version.round > 0 { "Since the last clarification, " }
          if @found?.rounds.last() is some(round) { "{verdict(round)}" }
        </p>
      </div>
    </div>
  }
  <div class="desk">
    <div class="stack">
      <Paper notice={notice} is_done={@people?.outstanding.is_empty() else false}>
        view corner() { <ActionsMenu notice={notice}/> }
        if not notice.is_archived { <Clarify notice={notice}/> }
      </Paper>
      <DiscussionPanel notice={notice} talk={talk} is_manager={true}/>
    </div>
    <div class="stack">
      if @found is some(found) {
        <ResultsPanel prompt={notice.version.wording.prompt} found={found}/>
      }
      if @people is some(people) { <RosterPanel notice={notice} people={people}/> }
      if @editions is some(editions) { <HistoryPanel shown_id={notice.id} editions={editions}/> }
    </div>
  </div>
}

// `is_done` says that the due date no longer matters to this reader.
view Paper(notice: ShownNotice, is_done: Bool, corner: view(), children: view()) {
  <article class="paper">
    <div class="row">
      <span class="eyebrow">"For: {notice.audience}"</span>
      <EditionBadges edition={notice.edition} is_replaced={notice.is_replaced}/>
      if notice.is_unclear { <UnclearBadge/> }
      if notice.is_archived {
        if not notice.is_replaced { <span class="badge">"Archived"</span> }
      } else if not is_done {
        <DueBadge due={notice.due}/>
      }
      corner()
    </div>
    <h1 class="typed">{notice.version.wording.title}</h1>
    <Byline name={notice.writer} at={notice.posted_at}/>
    <Written class="notice-text" text={notice.version.wording.body}/>
    for i, added in notice.clarifications key i { <ClarificationNote added={added}/> }
    children()
  </article>
}

pub view ClarificationNote(added: SignedText) {
  <aside class="clarification">
    <strong class="eyebrow"><Icon name={icons.lightbulb}/>"Clarification"</strong>
    <Written text={added.text}/>
    <Byline name={added.writer} at={added.at}/>
  </aside>
}
