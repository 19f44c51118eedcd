// Many costly searches at once. Unless it's limited, each one's saved work comes to megabytes.
import random
import ./front_end { ask, connect, with_server }
import ./texts { chinese, random_word }

// The letters are drawn with weights 1/1, 1/2, 1/3 and so on, much as in real Chinese text.
fn skewed_phrases(edit rng: random.Rng) -> List<Text> {
  var totals = List<F64>(), total = 0.0, phrases = List<Text>()
  for place in 1..=chinese.size {
    total += 1.0 / F64(place)
    totals.push(total)
  }

  for _ in 0..1_000_000 {
    var phrase = ""
    for _ in 0..rng.between(3, 10) {
      drawn = rng.float() * total
      phrase.push_char(chinese[totals.partition_point(sum => sum < drawn)])
    }

    phrases.push(phrase)
  }

  phrases
}

// Each box asks for four of the commonest letters and then four rare ones, and has to be given a
// phrase that differs in the first two. Only its largest cells lead there.
pub fn check_crowd(front_ends: Size, boxes: Size, memory_limit: Setting) {
  var rng = random.new(3), phrases = skewed_phrases(edit rng), texts = List<Text>()
  var wanted = List<Text>()
  (common, rare) = (chinese[..4], chinese[4000..])
  for _ in 0..boxes {
    ending = random_word(edit rng, 2, common) + random_word(edit rng, 4, rare)
    texts.push(random_word(edit rng, 2, common) + ending)
    wanted.push("xy{ending}z")
  }

  with_server(phrases + wanted, memory_limit, port => {
    var fronts = List.filled_by(front_ends, _ => connect(port))

    // The second keystroke builds on whatever each box was able to keep.
    for number in 1..=2 {
      added = if number == 1 { "" } else { "z" }
      for edit front in fronts {
        for i, text in texts { front.socket.add(ask("{i}", number, text + added)) }
      }

      for edit front in fronts {
        var owed = Map.of_pairs(List.filled_by(boxes, i => ("{i}", copy wanted[i])))
        for _ in 0..boxes {
          reply = front.reply()
          phrase = owed.swap_remove(reply.box) else panic("a box was answered twice")
          if reply.number != number or not reply.suggestions.contains(phrase) {
            panic("a box got the wrong suggestions")
          }
        }
      }
    }
  })
}
