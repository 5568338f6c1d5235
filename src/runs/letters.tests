// The messages that generated archives are made of.
import ../samples { zeros }

const two_parts = "--b\n\none\n--b\nContent-Type: image/png\n\ntwo\n--b--\nbye\n"

pub table Letter | id: Str | rest: Str {
  plain          | "<1>"   | "To: c\n\nhi\n\nFrom me\n"
  zeroed         | "<3>"   | "To: c\n\nhi\n{zeros(512)}\n"
  nested         | "<2>"   | "Content-Type: multipart/mixed; boundary=b\n\n{two_parts}"
}

// Where a letter is cut or changed.
pub type Offset = Int where 0 <= it <= 110
