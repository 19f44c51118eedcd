// The lines that a front end and the server exchange. README.md describes them.
import json { Json }
import ./letters { max_letters }
import ./spans { Span }

// This leaves room for the longest name and number, and 256 characters that are all escaped.
pub const max_line_size = 4096

pub type BoxName = Text where 1 <= it.size <= 64 and it.bytes.all(byte => byte is '!'..='~')

// The front end numbers each box's requests in rising order.
pub type RequestNumber = Int where it >= 0

pub data Request { box: BoxName, number: RequestNumber }

// Why a request gets no suggestions.
pub type Refusal = bad_text | too_long | stale | too_many_boxes

pub type Typed = letters(List<Char>) | unreadable(Refusal)
pub type Command = ask(Request, Typed) | close(BoxName)

// The marks count the phrase's code points, and not its letters.
pub data Suggestion is Json { phrase: Text, mistakes: Int, marks: List<Span> }

// The line may be unfinished. A CR at its end doesn't count, since that can be part of its ending.
pub fn is_too_long(line: [u8]) -> Bool { without_cr(line).size > max_line_size }

fn without_cr(line: [u8]) -> [u8] { line.strip_suffix("\r") else line }

// Returns none if the line isn't a command. Whatever is wrong after a request's number concerns
// only that box, so such a line still is one. Of a line that's too long, the start is enough.
pub fn parse_command(line: [u8]) -> Command? {
  if not is_too_long(line) { return parse_words(without_cr(line)) }

  (whole_words, _) = line[..max_line_size].cut_last(' ')
  some(:ask(request, _)) = parse_words(whole_words) else return none
  :ask(request, :unreadable(:too_long))
}

fn parse_words(line: [u8]) -> Command? {
  (verb, arguments) = line.cut(' ')
  (name, rest) = (try arguments).cut(' ')
  box = try BoxName.of(try name.utf8())
  if verb == "close" and rest is none { return :close(box) }
  if verb != "ask" { return none }

  (digits, quoted) = (try rest).cut(' ')
  number = try RequestNumber.of(try digits.parse_digits(10))
  :ask(Request { box, number }, parse_typed(quoted else []))
}

fn parse_typed(quoted: [u8]) -> Typed {
  text = json.decode<Text>(quoted) catch _ { return :unreadable(:bad_text) }
  typed = letters.of(text)
  if typed.size > max_letters { :unreadable(:too_long) } else { :letters(typed) }
}

pub fn suggest_line(request: Request, suggestions: List<Suggestion>) -> Text {
  "suggest {request.box} {request.number} {json.encode(suggestions)}\n"
}

pub fn refuse_line(request: Request, refusal: Refusal) -> Text {
  "refuse {request.box} {request.number} {refusal.name}\n"
}
