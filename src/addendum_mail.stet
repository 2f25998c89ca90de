// Tells every bidder that there's a new addendum, so that it isn't only those who are watching for
// a reply who find out. They all get the same words.
import error
import json { Json }
import smtp
import server/backend { Tx }
import server/jobs
import server/mail
import ./mail_settings { Mailer }
import ./roles { Role }
import ./state { database }

data Notice { bidder_id: Text, subject: Text }
Notice is Json { is_saved = true }

data Notices {}

Notices is jobs.Queue {
  name = "addendum_notices"
  Value = Notice
}

// Call this in the change that publishes the addendum, so that a crash can't lose the mail.
pub fn announce(edit tx: Tx, job_title: Str, number: Int) {
  subject: Text = "Addendum {number}: {job_title.words().list().join(" ")}"
  for member in tx.members.list().items {
    if member.role == Role.bidder.rank() {
      Notices {}.add(edit tx, "bidders", Notice { bidder_id: member.id, subject })
    }
  }
}

// Sends the notices until the server stops. account_mail.stet logs what's wrong with the settings.
pub fn send_all() {
  (mailer, site_url) = (mail_settings.mailer(), mail_settings.site_url()) catch _ { return }
  Notices {}.run_calls(database, :one_peer, job => send(mailer, site_url, job))
}

fn send(mailer: Mailer, site_url: Href, job: jobs.Job<Notice>) {
  bidder = database.members().get(job.value.bidder_id) else return
  if bidder.disabled { return }

  address = smtp.Address.parse_international(bidder.name)
    else fail jobs.give_up(error.other("a bidder's address can't be read"))
  link: Href = "{site_url}/addenda"
  message = smtp.Mail {
    sender: smtp.Mailbox { name: "", address: mailer.sender },
    to: [smtp.Mailbox { name: "", address }],
    subject: job.value.subject,
    text: "{job.value.subject}\n\nThe bill of quantities has been corrected. The changes are here:\n{link}\n",
  }

  jobs.require_sent(mail.try_send_smtp(mailer.relay, job.idempotency_key, message))
}
