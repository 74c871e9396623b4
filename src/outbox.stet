// How the server sends mail, by its settings.
import settings
import smtp
import server/mail

pub unique type Outbox { pub readonly relay: mail.Relay, sender: smtp.Address }

pub fn from_settings() -> Outbox {
  sender = settings.parsed("MAIL_FROM", text => smtp.Address.parse(text), "an email address")
    else fail settings.invalid("MAIL_FROM", "it isn't set")

  // The library only allows a relay without TLS if it's on this machine.
  uses_tls = settings.bool("SMTP_TLS") else true
  relay = if uses_tls { mail.relay("SMTP") } else { mail.relay_plain("SMTP") }
  if not settings.has("SMTP_LOGIN") { return Outbox { relay, sender } }
  Outbox { relay: relay.with_login_from_env("SMTP_LOGIN"), sender }
}

pub fn Outbox.compose(self, to: smtp.Address, subject: Str, text: Str) -> smtp.Mail {
  smtp.Mail {
    sender: smtp.Mailbox { name: "Bus Log Conformance", address: @sender },
    to: [smtp.Mailbox { name: "", address: to }],
    subject,
    text,
  }
}
