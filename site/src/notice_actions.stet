// What a manager can do to a notice from its screen.
import calls
import icons { Icon }
import router
import widgets/dialog
import widgets/menus
import widgets/toasts
import ../../share/direction { isolated }
import ../../src/posting
import ../../src/reading { ShownNotice }
import ../../src/upkeep

pub view ActionsMenu(notice: ShownNotice) {
  live decision = calls.deciding_on(notice.version.wording)

  fn delete() {
    question = "Delete “{isolated(notice.version.wording.title)}”?"
    if await dialog.confirm(
      question,
      detail: "Anything that was asked about it goes too.",
      accept: "Delete notice",
      is_destructive: true,
    ) {
      await Server.posting.delete(notice.id, @decision.seen)
      router.replace("/")
    }
  }

  <menus.Menu class="ghost small end" aria-label="Manage">
    view label() { "Manage" <Icon name={icons.chevron_down}/> }
    if notice.may_edit {
      <menus.MenuLink href="/notices/{notice.id}/edit">"Edit"</menus.MenuLink>
      <menus.MenuLink href="/notices/{notice.id}/revise">"Revise"</menus.MenuLink>
    }
    <menus.MenuLink href="/notices/{notice.id}/copy">"Copy to a new notice"</menus.MenuLink>
    if not notice.is_replaced {
      <menus.MenuItem on.click={Server.upkeep.set_archived(notice.id, not notice.is_archived)}>
        if notice.is_archived { "Put back on the board" } else { "Move to the archive" }
      </menus.MenuItem>
    }
    if notice.may_delete {
      <menus.MenuItem on.click={await delete()}>"Delete"</menus.MenuItem>
    }
  </menus.Menu>
}

// The form is always open while the notice is unclear, since nothing else removes the mark.
pub view Clarify(notice: ShownNotice) {
  var is_open = false
  live decision = calls.deciding_on(notice.version)

  if notice.is_unclear or @is_open {
    <form
      on.input={@is_open = true}
      on.submit={
        await Server.upkeep.clarify(notice.id, @decision.seen, form)
        form.reset()
        @is_open = false
        toasts.show("Your clarification has been added.", kind: :success)
      }
    >
      <div>
        <label>
          "Say it another way"
          <textarea
            name="text"
            aria-label="Say it another way"
            required
            autofocus={not notice.is_unclear}
          ></textarea>
          <small>"Staff see this under the notice. It can't be changed afterward."</small>
        </label>
      </div>
      <footer>
        <button class="primary">"Add clarification"</button>
        if not notice.is_unclear {
          <button
            type="button"
            on.click={
              form.reset()
              @is_open = false
            }
          >
            "Cancel"
          </button>
        }
      </footer>
    </form>
  } else {
    <div><button on.click={@is_open = true}><Icon name={icons.lightbulb}/>"Clarify"</button></div>
  }
}
