// Emailing the people who are still outstanding.
import calls
import error
import json { Json }
import smtp
import server/backend { After, Tx }
import server/jobs
import server/mail
import ../share/direction { isolated }
import ./access
import ./account_mail
import ./mail_settings
import ./roles { Manager }
import ./roster
import ./saved/notice_rows { Notice }
import ./state { database, State }

// Returns how many people will get an email.
export mutation send(_: Manager, id: Text) -> After<Mailing, Int> {
  account_mail.check_can_send()
  After(Mailing { notice_id: id })
}

data Mailing { notice_id: Text }

Mailing is backend.Change {
  fn save(self, manager: Manager, edit db: State, edit tx: Tx) -> Int {
    notice = access.still_open(access.managed_notice(db, manager, @notice_id))
    if notice.reminded_at is some(at) and tx.now < at + 1h {
      fail calls.invalid("They were emailed about this less than an hour ago.")
    }

    Reminders {}.remove_for(edit tx, @notice_id)  // or an outage would pile them up
    people = roster.for_notice(db, manager, roster.current_staff(tx.members), @notice_id)
    for person in people.outstanding {
      Reminders {}.add(edit tx, @notice_id, Reminder {
        notice_id: @notice_id,
        person_id: person.id,
      })
    }

    db.notices.put(@notice_id, Notice { ..notice, reminded_at: tx.now })
    people.outstanding.size
  }
}

data Reminder { notice_id: Text, person_id: Text }

Reminder is Json { is_saved = true }

data Reminders {}

Reminders is jobs.Queue {
  name = "reminders"
  Value = Reminder
}

// Sends the queued emails until the server stops. One that fails is tried again later.
pub fn deliver() {
  Reminders {}.run_calls(database, :one_peer, job => deliver_one(job.value))
}

// A mail can wait for days, so this looks again at whether it's still needed.
fn deliver_one(reminder: Reminder) {
  notice = database.state().notices.get(reminder.notice_id) else return
  member = database.members().get(reminder.person_id) else return
  is_outstanding = roster.is_outstanding(database.state(), reminder.notice_id, member)
  if notice.is_archived or not is_outstanding { return }

  address =
    smtp.Address.parse_international(member.name) else fail jobs.give_up(error.other("bad address"))
  mailer = mail_settings.mailer()
  link: Href = "{mail_settings.site_url()}/notices/{reminder.notice_id}"
  message = smtp.Mail {
    sender: smtp.Mailbox { name: "", address: mailer.sender },
    to: [smtp.Mailbox { name: "", address }],
    subject: "There's a notice for you to acknowledge",
    text: "{isolated(notice.wording.title)}\n\nPlease read it, and answer its one question:\n{link}\n",
  }

  with mail.Transport = mailer.relay { jobs.require_sent(mail.try_send("", message)) }
}
