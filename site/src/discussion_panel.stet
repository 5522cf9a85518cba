// What has been asked underneath a notice.
import avatar { Avatar }
import calls
import editing { Draft }
import icons { Icon }
import widgets/dialog
import ../../share/direction { isolated }
import ../../src/discussion { Discussion, Thread }
import ../../src/reading { ShownNotice, SignedText }
import ../../src/sharing
import ./parts { Byline, Written }
import ./quotes { Quotes }

pub view DiscussionPanel(notice: ShownNotice, talk: Discussion, is_manager: Bool) {
  if notice.is_archived and talk.threads.is_empty() { return }
  <section class="card stack discussion" id="asked">
    <h2>"Asked about this notice"</h2>
    if talk.threads.is_empty() and talk.held_back == 0 {
      <p class="muted">"Nobody has asked anything."</p>
    }
    if is_manager and not talk.threads.is_empty() {
      <p class="muted">
        "These could give the answer away, so colleagues only see one after acknowledging, unless you show it to all."
      </p>
    }
    for thread in talk.threads {
      <ThreadView notice_id={notice.id} thread={thread} is_manager={is_manager}/>
    }
    if talk.held_back > 0 and not notice.is_archived {
      <p class="muted held-back">
        <Icon name={icons.lock}/>
        " {talk.held_back.with_noun("question", "questions")} from colleagues will show once you've acknowledged the notice."
      </p>
    }
    if not is_manager and not notice.is_archived { <AskForm notice_id={notice.id}/> }
  </section>
}

view AskForm(notice_id: Text) {
  <form
    on.submit={
      await Server.discussion.ask(notice_id, form)
      form.reset()
    }
  >
    <div><label>"Not sure about something?" <textarea name="text" required></textarea></label></div>
    <footer><button>"Ask"</button></footer>
  </form>
}

view ThreadView(notice_id: Text, thread: Thread, is_manager: Bool) {
  var is_replying = false

  <div class="thread" tabindex="-1">
    <Said said={thread.asked}/>
    <div class="indented">
      if @is_replying {
        <ReplyForm notice_id={notice_id} thread={thread} on.close={@is_replying = false}/>
      } else {
        if thread.reply is some(reply) { <Said said={reply}/> }
        <div class="row">
          if thread.reply is none { <span class="badge primary">"Waiting for a reply"</span> }
          if is_manager {
            verb = if thread.reply is none { "Reply" } else { "Edit reply" }
            <button
              class="small"
              aria-label="{verb} to {thread.asked.writer}"
              on.click={@is_replying = true}
            >
              {verb}
            </button>
          }
          if thread.may_remove { <RemoveButton notice_id={notice_id} thread={thread}/> }
          if is_manager { <ShareSwitch notice_id={notice_id} thread={thread}/> }
        </div>
      }
    </div>
  </div>
}

view Said(said: SignedText) {
  <div class="said">
    <Avatar name={said.writer}/>
    <div>
      <Byline name={said.writer} at={said.at}/>
      <Written text={said.text}/>
    </div>
  </div>
}

view ReplyForm(notice_id: Text, thread: Thread, on.close) {
  var draft = Draft.of(thread.reply?.text)
  live decision = calls.deciding_on(thread.is_shared)

  <form
    edits={edit @draft}
    key={thread.id}
    on.submit={
      await Server.discussion.reply(notice_id, thread.id, @decision.seen, form)
      on.close()
    }
  >
    <div>
      <label>"Your reply" <textarea value={edit @draft} required autofocus></textarea></label>
    </div>
    if thread.is_shared {
      <p class="alert warning">
        "This is shown to all, so staff will read your reply before they answer."
      </p>
    }
    <Quotes/>
    <footer>
      <button class="primary">"Send reply"</button>
      <button type="button" on.click={on.close()}>"Cancel"</button>
    </footer>
  </form>
}

view RemoveButton(notice_id: Text, thread: Thread) {
  live decision = calls.deciding_on(thread.reply?.text)

  <button
    class="ghost small"
    aria-label="Remove what {thread.asked.writer} asked"
    on.click={
      if await dialog.confirm(
        "Remove this question?",
        detail: isolated(thread.asked.text),
        accept: "Remove it",
        is_destructive: true,
      ) {
        await Server.discussion.remove(notice_id, thread.id, @decision.seen)
      }
    }
  >
    "Remove"
  </button>
}

view ShareSwitch(notice_id: Text, thread: Thread) {
  live is_shared = Server.sharing.set_shared.pending_for(thread.id)?.is_shared else thread.is_shared
  live decision = calls.deciding_on(thread.reply?.text)

  <label class="share end">
    <input
      type="checkbox"
      role="switch"
      checked={@is_shared}
      on.change={
        // allow(unchecked-edit): a changed reply mustn't stop anyone from hiding it.
        seen = if checked { @decision.seen } else { calls.Seen.of(thread.reply?.text) }
        Server.sharing.set_shared(thread.id, notice_id, seen, checked)
      }
    />
    "Show to all"
  </label>
}
