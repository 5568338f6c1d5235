// The mail that several test files share, and the ways to store it.
import extra/mbox
import ./fragments { Fragment }

// Separator lines.
pub const monday = "From ann@example.com Mon Jan  6 09:00:00 2020\n"
pub const tuesday = "From bob@example.com Tue Jan  7 09:00:00 2020\n"

// An archive of these messages, which are already quoted.
pub fn archive_of(messages: [Text]) -> Text {
  messages.map(message => "{monday}{message}\n").join("")
}

pub fn crlf(text: Str) -> Text { text.replace("\n", "\r\n") }

// The copy that an archive has of this message, with no Content-Length to judge it by.
pub fn fragment_of(message: Str) -> Fragment {
  Fragment.of(mbox.Message { bytes: copy message.bytes })
}
