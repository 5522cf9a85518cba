// One notice. Staff get its question, and managers get its results.
import icons { Icon }
import ../../src/account
import ../../src/reading { ShownNotice, SignedText }
import ../../src/results
import ../../src/roster
import ./layout { Shell }
import ./parts { Byline, UnclearBadge }
import ./question { Question }
import ./results_panel { ResultsPanel }
import ./roster_panel { RosterPanel }

view NoticeScreen(id: Text) at "/notices/{id}" in Shell {
  live me = await Server.account.me()
  live notice = await Server.reading.open(id)

  <title>{@notice.version.wording.title}</title>
  if @me.is_manager { <ManagerView notice={@notice}/> } else { <StaffView notice={@notice}/> }
}

view StaffView(notice: ShownNotice) {
  <div class="reading stack">
    if notice.is_unclear {
      <p class="alert warning">
        "This notice has been misread, and is waiting for a clarification. Read it with care."
      </p>
    }
    <Paper notice={notice}/>
    <Question notice={notice}/>
  </div>
}

view ManagerView(notice: ShownNotice) {
  live found = Server.results.of(notice.id)
  live people = Server.roster.of(notice.id)

  <div class="desk">
    <div class="stack">
      <Paper notice={notice}/>
    </div>
    <div class="stack">
      if @found is some(found) {
        <ResultsPanel prompt={notice.version.wording.prompt} found={found}/>
      }
      if @people is some(people) { <RosterPanel people={people}/> }
    </div>
  </div>
}

view Paper(notice: ShownNotice) {
  <article class="paper">
    <div class="row">
      if notice.is_unclear { <UnclearBadge/> }
    </div>
    <h1>{notice.version.wording.title}</h1>
    <Byline name={notice.writer} at={notice.posted_at}/>
    <p class="notice-text written">{notice.version.wording.body}</p>
    for i, added in notice.clarifications key i { <ClarificationNote added={added}/> }
  </article>
}

view ClarificationNote(added: SignedText) {
  <aside class="clarification">
    <strong class="eyebrow"><Icon name={icons.lightbulb}/>"Clarification"</strong>
    <p class="written">{added.text}</p>
    <Byline name={added.writer} at={added.at}/>
  </aside>
}
