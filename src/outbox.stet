// How the server sends mail, by its settings.
import settings
import smtp
import server/mail

pub unique type Outbox {
  pub readonly relay: mail.Relay,
  pub readonly max_attachment_bytes: Int,
  sender: smtp.Address,
}

pub fn from_settings() -> Outbox {
  sender = settings.parsed("MAIL_FROM", text => smtp.Address.parse(text), "an email address")
    else fail settings.invalid("MAIL_FROM", "it isn't set")

  // In base64 the default takes about 20 MB, which most mailboxes accept.
  max_attachment_bytes = settings.int("MAX_ATTACHMENT_BYTES", min: 0) else 15_000_000

  // The library only allows a relay without TLS if it's on this machine.
  uses_tls = settings.bool("SMTP_TLS") else true
  relay = if uses_tls { mail.relay("SMTP") } else { mail.relay_plain("SMTP") }
  if not settings.has("SMTP_LOGIN") { return Outbox { relay, max_attachment_bytes, sender } }
  Outbox { relay: relay.with_login_from_env("SMTP_LOGIN"), max_attachment_bytes, sender }
}

pub fn Outbox.compose(self, to: smtp.Address, subject: Str, text: Str) -> smtp.Mail {
  smtp.Mail {
    sender: smtp.Mailbox { name: "Bus Log Conformance", address: @sender },
    to: [smtp.Mailbox { name: "", address: to }],
    subject,
    text,
  }
}

// Give every try of a mail the same id, so that a mailbox can hide a second copy.
pub fn Outbox.message_id(self, key: Str) -> Text {
  domain = @sender.as_str().cut_last('@').1 else panic("an address has a domain")
  "{key}@{domain}"
}
