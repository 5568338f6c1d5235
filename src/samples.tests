// The mail that several test files share, and the ways to store it.
import extra/mbox
import ./fragments { Fragment }

// Separator lines.
pub const monday = "From ann@example.com Mon Jan  6 09:00:00 2020\n"
pub const tuesday = "From bob@example.com Tue Jan  7 09:00:00 2020\n"
pub const sent = "From a@x Mon Jan  6 09:00:00 2020\n"

// Messages, which have no separator line.
pub const noon_mail = "Message-ID: <1@x>\nSubject: hi\n\nHello,\nsee you at noon.\n"
pub const cut_noon_mail = "Message-ID: <1@x>\nSubject: hi\n\nHello,\nsee you"
pub const second_mail = "Message-ID: <2@x>\nSubject: two\n\nSecond.\n"
pub const later_mail = "Message-ID: <10@x>\n\nLater.\n"

pub const parts_mail =
  "Message-ID: <3@x>\nContent-Type: multipart/mixed; boundary=b\n\n--b\n\nthree\n--b--\n"

// An archive of these messages, which are already quoted.
pub fn archive_of(messages: [Text]) -> Text {
  messages.map(message => "{monday}{message}\n").join("")
}

pub fn crlf(text: Str) -> Text { text.replace("\n", "\r\n") }

pub fn zeros(count: Size) -> Text { "\u{0}".repeat(count) }

// The copy that an archive has of this message, with no Content-Length to judge it by.
pub fn fragment_of(message: Str) -> Fragment {
  Fragment.of(mbox.Message { bytes: copy message.bytes })
}
