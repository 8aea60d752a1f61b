// The mail that asks a manager for their late returns. It never has any figures in it.
import error
import json { Json }
import smtp
import server/jobs
import server/mail
import server/private_rows
import ../share/months
import ./access
import ./ledger { Ledger }
import ./mail_settings
import ./state { database, State }

pub data Reminder { branch_id: Text, manager_id: Text, sender_name: Text }

pub Reminder is Json {
  is_saved = true
  removed = ["months"]
}

pub data Reminders {}

pub Reminders is jobs.Queue {
  name = "reminders"
  Value = Reminder
}

// Sends the reminders until the server stops.
pub fn send_queued() {
  Reminders {}.run_calls(database, :one_peer, job => send(job.value))
}

// If this fails it's tried again later, by when the manager may have left or handed something in.
fn send(reminder: Reminder) {
  manager = database.members().get(reminder.manager_id) else return
  if manager.disabled { return }
  text = current_text(database.state(), reminder, Clock.now()) else return
  address = smtp.Address.parse_international(manager.name)
    else fail jobs.give_up(error.other("bad address"))
  mailer = mail_settings.mailer()
  message = smtp.Mail {
    sender: smtp.Mailbox { name: "", address: mailer.sender },
    to: [smtp.Mailbox { name: "", address }],
    subject: "Your sales return is due",
    text,
  }

  with mail.Transport = mailer.relay { jobs.require_sent(mail.try_send("", message)) }
}

// This is none if the manager no longer owes anything for that branch.
fn current_text(db: State, reminder: Reminder, now: Moment) -> Text? {
  id = reminder.branch_id
  branch = try db.branches.get(id)
  if not branch.manager_ids.has(reminder.manager_id) { return none }
  books = Ledger { id, branch, returns: access.returns_of(db, private_rows.read_as(id)) }
  area = db.area else panic("the area is set up before it has a branch")
  owed = books.months_owed(area, now)
  if owed.is_empty() { return none }

  link: Href = "{mail_settings.site_url()}/branches/{id}"
  """
    {reminder.sender_name} is still waiting for the sales of {books.branch.name} for:

    {owed.map(months.full_name).join("\n")}

    You can hand them in at {link}
    """
}
