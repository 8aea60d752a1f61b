// The mail that asks a manager for their late returns. It never has any figures in it.
import error
import json { Json }
import smtp
import server/jobs
import server/mail
import ./mail_settings
import ./state { database }

pub data Reminder { branch_id: Text, manager_id: Text, sender_name: Text, months: List<Text> }
pub Reminder is Json { is_saved = true }

pub data Reminders {}

pub Reminders is jobs.Queue {
  name = "reminders"
  Value = Reminder
}

// Sends the reminders until the server stops.
pub fn send_queued() {
  Reminders {}.run_calls(database, :one_peer, job => send(job.value))
}

// If this fails it's tried again later, by when the manager may have left.
fn send(reminder: Reminder) {
  branch = database.state().branches.get(reminder.branch_id) else return
  manager = database.members().get(reminder.manager_id) else return
  if manager.disabled or not branch.manager_ids.has(manager.id) { return }

  address = smtp.Address.parse_international(manager.name)
    else fail jobs.give_up(error.other("bad address"))
  mailer = mail_settings.mailer()
  message = smtp.Mail {
    sender: smtp.Mailbox { name: "", address: mailer.sender },
    to: [smtp.Mailbox { name: "", address }],
    subject: "Your sales return is due",
    text: text_of(reminder, branch.name),
  }

  with mail.Transport = mailer.relay { jobs.require_sent(mail.try_send("", message)) }
}

fn text_of(reminder: Reminder, branch_name: Str) -> Text {
  link: Href = "{mail_settings.site_url()}/branches/{reminder.branch_id}"
  """
    {reminder.sender_name} is still waiting for the sales of {branch_name} for:

    {reminder.months.join("\n")}

    You can hand them in at {link}
    """
}
