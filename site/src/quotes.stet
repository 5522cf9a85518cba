// Stet quotes typed text in some of its own sentences, where it would run left to right. These draw
// just the messages in which that matters, and Stet shows the rest as usual.
import notices { Notice, Notices }
import ../../share/direction { has_right_to_left }
import ./parts { Written }

// In a form that edits a saved value, it has the questions about someone else's change. With
// `status`, it has the text of a form that has gone.
pub view Quotes(status: Bool = false) {
  <Notices class="quotes" class.sticky={status} status={status}>
    view show(notice) { <Quote notice={notice}/> }
  </Notices>
}

// `notice.quote` is empty in a question, so this goes by the quotation marks.
view Quote(notice: Notice) {
  (before, some(rest)) = notice.text.cut_text("“") else return
  (quote, some(after)) = rest.cut_last_text("”") else return

  if not has_right_to_left(quote) { return }

  <div class="alert warning">
    <div class="stack">
      <div>{before}<Written class="quote" text={quote}/>{after}</div>
      <div class="row"><notices.Buttons notice={notice}/></div>
    </div>
  </div>
}
