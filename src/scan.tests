import ./model

fn text(letters: Str) -> Frozen<List<Char>> { Frozen.of(letters.char_list()) }

// Half of these have "red" and half have "blue". Only those at `together` have both.
fn colors(together: [Int]) -> List<List<Char>> {
  List
    .filled_by(4000, i => {
      if together.has(i) { "blue red" } else if i % 2 == 0 { "red x" } else { "x blue" }
    })
    .map(phrase => phrase.char_list())
}

fn new_scan(keys: List<List<Char>>, typed: Str) -> Scan {
  Scan.new(Frozen.of(Postings.new(Frozen.of(keys))), text(typed))
}

// Returns the number of steps that it took.
fn Scan.finish(edit self) -> Int {
  var steps = 0
  while not @is_done() {
    @step()
    steps += 1
  }

  steps
}

test "a scan finds the best five, wherever its batches end" {
  together = List.filled_by(each(0, 1, 5, 7), i => i * 513)
  shift = each(0, 1, 511, 512)
  ranks = together.map(rank => rank + shift)
  var scan = new_scan(colors(ranks), "red blue")
  _ = scan.finish()
  expect scan.found.map(rank => Int(rank)) == ranks.first_items(5)
}

test "a keystroke that adds to the words reuses the scan, finished or not" {
  var scan = new_scan(colors([3, 3000]), "red b")
  var whole = copy scan
  steps = whole.finish()
  for _ in 0..3 { scan.step() }
  scan.retype(text("red bl"))
  expect steps > 3 and scan.finish() == steps - 3 and scan.found == [3, 3000]

  scan.retype(text("red blue "))
  expect scan.finish() == 0 and scan.found == [3, 3000]
  scan.retype(text("red blue x"))
  expect scan.finish() == 0 and scan.found.is_empty()
}

test "after any other text, cut short at any step, a scan finds what the model does" {
  keys = colors([3, 600, 601, 1500, 2000, 2001, 3999])
  texts = ["", "-", "r", "red", "red b", "red blue", "redb", "red x", "b r", "r r", "red blue x"]
  first = new_scan(keys, "")
  for newer in texts {
    typed = text(newer)
    all = List.filled_by(keys.size, rank => Rank(rank))
    expected = all.filter(rank => model.is_scattered(typed, keys[rank]))
    for older in texts {
      var scan = copy first
      scan.retype(text(older))
      for _ in 0..3 {
        if not scan.is_done() { scan.step() }
        var changed = copy scan
        changed.retype(typed)
        _ = changed.finish()
        expect changed.found == expected.first_items(5)
      }
    }
  }
}
