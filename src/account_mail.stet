// The mails that carry a code for choosing a password. They wait in the database as jobs, so they
// outlast a restart or a relay that's down.
import error
import settings
import smtp
import server/db
import server/jobs
import server/mail
import server/members { Member }
import server/password_reset
import ./access
import ./database

pub fn sender_from_settings() -> Text {
  settings.parsed("MAIL_FROM", read_address, "an email address")
    else fail settings.invalid("MAIL_FROM", "it isn't set")
}

fn read_address(text: Str) -> Text? {
  _ = try smtp.Address.parse(text)
  copy text
}

pub fn relay_from_settings() -> mail.Relay {
  relay = mail.relay("SMTP")
  if settings.has("SMTP_LOGIN") { relay.with_login_from_env("SMTP_LOGIN") } else { relay }
}

// Runs until the server stops.
pub fn send_codes(sender: Str) {
  password_reset.send_codes(
    database.accounts,
    (member, code) => mail_code(sender, member, code),
    lifetime: 1h,
    invitation_lifetime: 24h * 7,
    goes_to_name: true,
  )
}

// Each try at a mail has a new code, even if the invitation has been withdrawn since the last. The
// code is already saved, so a withdrawal that comes too late for this check ends the code instead.
fn mail_code(sender: Str, member: Member, code: Str) {
  if not member.invited {
    send(sender, member, "Reset your asset tags password", reset_text(code))
  } else if db.one<Bool>("select has_invitation from {access.recipient(member)}") == some(true) {
    send(sender, member, "You're invited to the asset tags service", invitation_text(code))
  }
}

fn send(sender: Str, member: Member, subject: Str, text: Str) {
  message = smtp.Mail { sender: mailbox(sender), to: [mailbox(member.name)], subject, text }
  jobs.require_sent(mail.try_send("", message))
}

fn mailbox(email: Str) -> smtp.Mailbox {
  address = smtp.Address.parse_international(email)
    else fail jobs.give_up(error.other("no mail can be sent to that address"))
  smtp.Mailbox { name: "", address }
}

fn invitation_text(code: Str) -> Text {
  """
    The equipment office has invited you to the district's asset tags service.
    Use this code to choose your password. It works once, within seven days.

    Code: {code}
    """
}

fn reset_text(code: Str) -> Text {
  """
    Use this code to choose a new password for the district's asset tags service.
    It works once, within an hour. If you didn't ask for it, ignore this mail.

    Code: {code}
    """
}
