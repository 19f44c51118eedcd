// Turns the bytes that one connection receives into its replies. Nothing here waits.
import ./alignments
import ./boxes { Answer, Boxes, Input, usual_room }
import ./catalog { Catalog }
import ./memory { Memory }
import ./protocol { Command, Suggestion }

pub type Session {
  catalog: read Catalog,
  boxes: Boxes,
  output: Text = "",
  is_skipping: Bool = false,  // whether it's partway through a line that was too long
}
  // The boxes search the same phrases that their matches are looked up in.
  claim @boxes.index.scope() == @catalog.index.scope()
  claim @boxes.room == usual_room

// Whether there's a suggestion for each of the answer's matches, in the same order.
spec fn shows_all(catalog: Catalog, suggestions: [Suggestion], answer: Answer) -> Bool {
  suggestions.size == answer.matches.size
    and every i, found in answer.matches { catalog.shows(suggestions[i], answer.typed, found) }
}

pub data NotACommand {}

pub fn Session.new(catalog: Catalog) -> Session {
  Session { catalog, boxes: Boxes.new(catalog.index, usual_room) }
}

// Carries out each whole line, and returns how many bytes it used. A line that's too long is dealt
// with as soon as that's known, so the bytes that are left over are never more than a line.
pub fn Session.receive(edit self, bytes: [u8]) -> Size fails NotACommand {
  claim never panics
  claim terminates

  var rest = bytes
  loop {
    (line, after) = rest.cut('\n')
    if after is none and not protocol.is_too_long(line) and not @is_skipping {
      return bytes.size - rest.size
    }

    if not @is_skipping { @run(protocol.parse_command(line) else fail NotACommand {}) }
    @is_skipping = after is none

    // One byte of an unfinished line is left over, so that the connection still times that line.
    rest = after else return bytes.size - min(line.size, 1)
  }
}

fn Session.run(edit self, take command: Command) {
  // A command reaches its own box, and no other.
  claim match old command {
    :ask(request, typed) => Boxes.ask(request: request, typed: typed) called
    :close(name) => Boxes.close(name: name) called
  }

  claim Boxes.ask.calls.size + Boxes.close.calls.size == 1

  // The replies that are queued for other boxes stay.
  claim @output.starts_with(old @output)

  match take command {
    :ask(request, typed) => {
      refusal = @boxes.ask(request, typed) else return
      @output.add(protocol.refuse_line(request, refusal))
    }
    :close(name) => @boxes.close(name)
  }
}

pub fn Session.has_work(self) -> Bool { @boxes.has_work() }

pub fn Session.is_mid_turn(self) -> Bool { @boxes.is_mid_turn }

pub fn Session.is_idle(self) -> Bool { not @has_work() and @output.is_empty() }

pub fn Session.step(edit self, memory: Memory, input: Input) {
  require @has_work()

  // A panic would end every box on the connection. No recursion goes deeper than a phrase is long.
  claim never panics except ["deep recursion", alignments.too_many_spots]
  claim terminates

  // An answer is written at once, after those before it, with its own request and matches.
  claim Boxes.step.calls.size == 1 and Boxes.step(input: input) called
  claim after Boxes.step(_, _, _) returned some(_) { protocol.suggest_line called }
  claim before protocol.suggest_line(request, suggestions) {
    last Boxes.step returned some(answer)
      and request == answer.request
      and shows_all(old @catalog, suggestions, answer)
  }

  // A suggestion, marks included, depends on nothing but the text and its match.
  claim before protocol.suggest_line(_, suggestions) {
    last Boxes.step returned some(answer) and every i, found in answer.matches {
      suggestions.get(i) == (old @catalog).suggestion(answer.typed, found)
    }
  }

  claim if last protocol.suggest_line returned line {
    @output == old @output + line
  } else {
    @output == old @output
  }

  answer = @boxes.step(memory, input) else return
  suggestions = answer.matches.map(found => @catalog.suggestion(answer.typed, found))
  @output.add(protocol.suggest_line(answer.request, suggestions))
}

pub fn Session.take_output(edit self) -> Text { replace(edit @output, "") }
