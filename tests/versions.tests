// Checkpoints that earlier versions really saved, which have to be read and resumed for good. When
// the saved form changes, add what the last version wrote.
import bytes
import codec
import departures { Checkpoint }
import json
import ./helpers/letters { bounded, lowest, remaining, visits, with_totals }
import ./helpers/searches { stamps }

// ---- The search for stamps, after seven steps ----

const first_json = `{"walk":{"weights":[],"path":[{"rank":0,"option_count":2}],"allowance":1,"next_allowance":2,"is_exhausted":false},"steps":7,"tally":[{"depth":0,"followed":0,"departed":1},{"depth":1,"followed":1,"departed":0},{"depth":2,"followed":0,"departed":0}],"latest_path":[{"rank":1,"option_count":2},{"rank":0,"option_count":2},{"rank":0,"option_count":1}]}`
const first_hex = "841214997d3682019da302bc324560010200020001a30336379f603dd300000101010000020085810827412d7ae3afb1c900400102a102bc324560000207"

test "what the first version saved is still read and resumed" {
  first_bytes = try codec.from_hex(first_hex)
  checkpoint =
    each(json.decode<Checkpoint>(first_json), try bytes.try_decode<Checkpoint>(first_bytes))
  expect json.encode(checkpoint) == first_json

  var search = stamps(11)
  search.restore(checkpoint)
  expect json.encode(search.checkpoint()) == second_json
  expect search.collect().map(solution => solution.total) == [1, 2]
}

// The same checkpoint, with its kind of goal.
const second_json = first_json.trim_suffix("}") + `,"goal":"satisfy"}`
const second_hex = "851214997d197e3682019da302bc324560010200020001a30336379f603dd3000001010100000200c07b9f85810827412d7ae3afb1c900400102a102bc324560000207"

test "what the second version saved is still read and resumed" {
  second_bytes = try codec.from_hex(second_hex)
  checkpoint =
    each(json.decode<Checkpoint>(second_json), try bytes.try_decode<Checkpoint>(second_bytes))

  var search = stamps(11)
  search.restore(checkpoint)
  expect search.collect().map(solution => solution.total) == [1, 2]
}

test "what the first two versions saved has no name and no depth limit" {
  (text, hex) = each<(Str, Str)>((first_json, first_hex), (second_json, second_hex))
  checkpoint =
    each(json.decode<Checkpoint>(text), try bytes.try_decode<Checkpoint>(try codec.from_hex(hex)))

  var named = stamps(11, name: "pay 11"), limited = stamps(11, max_depth: 3)
  expect named.restore(checkpoint) fails :name
  expect limited.restore(checkpoint) fails :max_depth
}

// The same checkpoint again. Bytes have every field, where JSON leaves out those that are unused.
const third_hex = "8812149730df30997d197e3682019d7cf4a302bc324560010200020001e040a30336379f603dd3000001010100000200c07b9f85810827412d7ae3afb1c900400102a102bc32456000020700"

// The fourth version's bytes have more fields.
const fourth_hex = "8a12149730df30997d197e36820998019dafd17cf4a302bc324560010200020001e040a30336379f603dd3000001010100000200c07b9f85810827412d7ae3afb1c900400102a102bc324560000200070000"

// And so do the fifth's.
const fifth_hex = "8b381112149730df30997d197e36820998019dafd17cf400a302bc324560010200020001e040a30336379f603dd3000001010100000200c07b9f85810827412d7ae3afb1c900400102a102bc324560000200070000"

test "what the third to fifth versions saved is still resumed, and the fifth is written" {
  var original = stamps(11)
  _ = original.collect(max_steps: 7)
  expect json.encode(original.checkpoint()) == second_json
  expect codec.hex(bytes.encode(json.decode<Checkpoint>(second_json))) == fifth_hex

  var search = stamps(11)
  saved = try codec.from_hex(each(third_hex, fourth_hex, fifth_hex))
  search.restore(try bytes.try_decode<Checkpoint>(saved))
  expect search.collect().map(solution => solution.total) == [1, 2]
}

// ---- Searches of the letters ----

// What the version before starting scores and bounds saved after five steps.
const earlier_json = `{"walk":{"weights":[],"path":[{"rank":1,"option_count":2},{"rank":0,"option_count":2}],"allowance":1,"next_allowance":2,"is_exhausted":false},"steps":5,"tally":[{"depth":0,"followed":1,"departed":0},{"depth":1,"followed":1,"departed":0}],"latest_path":[{"rank":0,"option_count":2},{"rank":0,"option_count":2}],"goal":"minimize"}`
const earlier_hex = "8812149730df30997d197e3682019d7cf4a202bc32456000020002e040a20336379f603dd3010000010100c06aaf85810827412d7ae3afb1c900400102a202bc324560010200020500"

// A plain search's checkpoint after five steps, from that version and this one, in both formats.
fn saved_after_five_steps() -> List<Checkpoint>? {
  var search = lowest()
  _ = search.collect(max_steps: 5)
  [
    json.decode<Checkpoint>(earlier_json),
    json.decode<Checkpoint>(json.encode(search.checkpoint())),
    try bytes.try_decode<Checkpoint>(try codec.from_hex(earlier_hex)),
    try bytes.try_decode<Checkpoint>(bytes.encode(search.checkpoint())),
  ]
}

test "a checkpoint that had no starting score is refused by a search that has one" {
  starting_score = each(7, 8)
  for checkpoint in try saved_after_five_steps() {
    var search = lowest(starting_score: starting_score)
    expect search.restore(checkpoint) fails :goal
    expect search.score_to_beat() == starting_score
  }
}

test "a bound speeds up a search that's under way, even if an earlier version saved it" {
  for checkpoint in try saved_after_five_steps() {
    var search = bounded()
    search.restore(checkpoint)
    var watched = copy search
    expect with_totals(search.collect()) == [(:e, 1)] and search.steps == 12 and search.pruned == 4
    expect visits(edit watched) == "(f) b e (d) a (c) (b)"
  }
}

test "a score can be set before or after restoring what an earlier version saved" {
  is_set_first = each(true, false)
  for checkpoint in try saved_after_five_steps() {
    var search = lowest()
    if is_set_first { search.set_score_to_beat(4) }
    search.restore(checkpoint)
    if not is_set_first { search.set_score_to_beat(4) }
    expect search.collect().is_empty() and search.latest?.state == :d
    expect search.score_to_beat() == 4
  }
}

test "what an earlier version saved is restored with its score" {
  for checkpoint in try saved_after_five_steps() {
    var search = lowest()
    expect search.restore_with_score(checkpoint, 4) fails :goal
    search.restore_with_score(checkpoint, 7)
    expect remaining(edit search) == [:e] and search.steps == 16
  }
}

// What the fourth version saved after six steps with a starting score and a bound.
const pruned_json = `{"walk":{"weights":[],"path":[{"rank":0,"option_count":2},{"rank":1,"option_count":2}],"allowance":1,"is_exhausted":false},"steps":6,"tally":[{"depth":0,"followed":1,"departed":0},{"depth":1,"followed":1,"departed":0}],"latest_path":[{"rank":0,"option_count":2},{"rank":0,"option_count":2}],"goal":"minimize","has_starting_score":true,"pruned":1}`
const pruned_hex = "8a12149730df30997d197e36820998019dafd17cf4a202bc32456000020002e040a20336379f603dd3010000010100c06aaf85810827412d7ae3afb1c9004001e0a202bc3245600002010201060100"

test "what the fourth version saved after pruning is still read and resumed" {
  saved = try codec.from_hex(pruned_hex)
  checkpoint = each(json.decode<Checkpoint>(pruned_json), try bytes.try_decode<Checkpoint>(saved))
  expect json.encode(checkpoint) == pruned_json

  var search = letters.bounded(starting_score: 8)
  search.restore(checkpoint)
  expect letters.visits(edit search) == "e (d)" and search.pruned == 2
}
