// The mail that tells someone there's something for them. It names the project and links to it, and
// never has a date, a reason or a question in it.
import error
import json { Json }
import smtp
import server/jobs
import server/mail
import server/saved_state { Tx }
import ./access
import ./mail_settings { Mailer }
import ./state { database }

pub type News =
  | appointed
  | forecast_due
  | asked(forecast_number: Int)
  | answered(forecast_number: Int)
  | decided(forecast_number: Int)

News is Json { is_saved = true }

data Notice { to_id: Text, project_id: Text, news: News }

Notice is Json { is_saved = true }

data Notices {}

Notices is jobs.Queue {
  name = "notices"
  Value = Notice
}

// Call this in the change that makes the news. Nobody is told of what they did themselves.
pub fn queue(edit tx: Tx, to_id: Str, project_id: Str, news: News) {
  if to_id != tx.user_id {
    Notices {}.add(edit tx, to_id, Notice { to_id, project_id, news })
  }
}

// Runs until the server stops. `account_mail.send_links` logs what's wrong with the settings.
pub fn send_all() {
  (mailer, site_url) = (mail_settings.mailer(), mail_settings.site_url()) catch _ { return }
  Notices {}.run_calls(database, :one_peer, job => send(mailer, site_url, job.value))
}

// A mail may wait for days, so this checks that its reader may still see the project.
fn send(mailer: Mailer, site_url: Href, notice: Notice) {
  member = database.members().get(notice.to_id) else return
  name = access.project_name_for(database.state(), member, notice.project_id) else return
  address =
    smtp.Address.parse_international(member.name) else fail jobs.give_up(error.other("bad address"))
  headline = subject(notice.news, name.words().list().map(word => word.utf8_lossy()).join(" "))
  message = smtp.Mail {
    sender: smtp.Mailbox { name: "", address: mailer.sender },
    to: [smtp.Mailbox { name: "", address }],
    subject: headline,
    text: "{headline}.\n\n{link(site_url, notice)}\n",
  }

  with mail.Transport = mailer.relay { jobs.require_sent(mail.try_send("", message)) }
}

fn subject(news: News, project: Str) -> Text {
  match news {
    :appointed => "You're now the lead of {project}"
    :forecast_due => "It's time for this week's forecast of {project}"
    :asked(_) => "There's a question for you about {project}"
    :answered(_) => "Your question about {project} has been answered"
    :decided(_) => "Your request for a new baseline for {project} has been decided"
  }
}

fn link(site_url: Href, notice: Notice) -> Href {
  id = notice.project_id
  match notice.news {
    :appointed => "{site_url}/projects/{id}"
    :forecast_due => "{site_url}/projects/{id}?forecasting=true"
    :asked(number) | :answered(number) | :decided(number) =>
      "{site_url}/projects/{id}?forecast={number}"
  }
}
