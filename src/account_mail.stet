// The mails that carry a code for choosing a password. They wait in the database as jobs, so they
// outlast a restart or a relay that's down.
import settings
import smtp
import server/mail
import server/password_reset
import ./database

pub fn sender_from_settings() -> Text {
  settings.parsed("MAIL_FROM", read_address, "an email address")
    else fail settings.invalid("MAIL_FROM", "it isn't set")
}

fn read_address(text: Str) -> Text? {
  _ = try smtp.Address.parse(text)
  copy text
}

pub fn relay_from_settings() -> mail.Relay {
  relay = mail.relay("SMTP")
  if settings.has("SMTP_LOGIN") { relay.with_login_from_env("SMTP_LOGIN") } else { relay }
}

// Runs until the server stops.
pub fn send_codes(sender: Str) {
  password_reset.mail_codes(
    sender,
    database.accounts,
    reset_text,
    subject: "Reset your asset tags password",
    lifetime: 1h,
    invitation_lifetime: 24h * 7,
    invitation_text: code => some(invitation_text(code)),
    invitation_subject: "You're invited to the asset tags service",
  )
}

fn invitation_text(code: Str) -> Text {
  """
    The equipment office has invited you to the district's asset tags service.
    Use this code to choose your password. It works once, within seven days.

    Code: {code}
    """
}

fn reset_text(code: Str) -> Text {
  """
    Use this code to choose a new password for the district's asset tags service.
    It works once, within an hour. If you didn't ask for it, ignore this mail.

    Code: {code}
    """
}
