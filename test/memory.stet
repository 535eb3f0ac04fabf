// Keeps many small pairs that were made from long ones, and fails if they hold on to the memory of
// what they no longer have.

import linked { Cut, Link, Linked, Problem, Side, Span }
import tasks
import ./common/shapes { numbers, word_for_word }

// Returns false, and says why, if the check needs more memory than that.
fn runs_within(title: Str, megabytes: Int, work: concurrent fn() -> Bool fails Problem) -> Bool {
  limits = tasks.Limits { memory: megabytes << 20 }
  is_right = tasks.isolated(limits, work) catch tasks.StopReport(report) {
    Console.print("{title}: {report}")
    return false
  }

  if not is_right { panic("wrong answer: {title}") }
  true
}

// The whole text takes about 2 MB, and so should its sentences.
fn sentences_fit() -> Bool {
  runs_within("cut a text into sentences, first to last", 16, () => {
    var rest = word_for_word(20_000), sentences = List<Linked<Int>>()
    while rest.size(:left) > 0 {
      tail = rest.split_off(Cut(20, 20))
      sentences.push(replace(edit rest, tail))
    }

    links = word_for_word(20).links()
    sentences.all(sentence => sentence.links() == links)
      and Side.all.all(
        side => sentences.flat_map(sentence => copy sentence.items(side)) == numbers(20_000)
      )
  })
}

const long = 10_000
const short = 10

// In the last two, one item is linked to all of the other side, as in a summary.
type Shape = word_for_word | hub_on_left | hub_on_right

// Each call that can take many items out of a pair.
type Call = split_off | delete | merge | replace | revise | cut_into_pieces

// Which few items of a long sequence are left.
type Kept = first | last

fn long_pair(shape: Shape) -> Linked<Int> {
  match shape {
    :word_for_word => word_for_word(long)
    :hub_on_left => Linked.new([0], numbers(long), List.filled_by(long, at => Link(0, at)))
    :hub_on_right => Linked.new(numbers(long), [0], List.filled_by(long, at => Link(at, 0)))
  }
}

fn excerpt(take pair: Linked<Int>, call: Call, kept: Kept) -> Linked<Int> {
  dropped = if kept == :first { Span(short, long) } else { Span(0, long - short) }
  for side in Side.all {
    if pair.size(side) < long { continue }
    match call {
      :delete => pair.delete(side, dropped)
      :merge => pair.merge(side, dropped, 0)
      :replace => pair.replace(side, dropped, [0, 1])
      :revise => pair.revise([:replace(side, dropped, [0, 1])])
      :split_off => {
        at = if kept == :first { short } else { long - short }
        tail = pair.split_off(Cut(at, at))
        return if kept == :first { pair } else { tail }
      }
      :cut_into_pieces => {
        var pieces = pair.cut_into_pieces(short)
        return pieces.remove(if kept == :first { 0 } else { pieces.size - 1 })
      }
    }
  }

  pair
}

// A pair needs memory for what it has now, however it came to be small. There's room here for one
// long pair and the excerpts. If each excerpt held on to even one long list, they'd take 16 MB.
fn excerpts_fit(shape: Shape, call: Call, kept: Kept) -> Bool {
  original = long_pair(shape)
  runs_within("keep the {kept} items by {call}, {shape}", 4, () => {
    excerpts = List.filled_by(200, _ => excerpt(copy original, call, kept))
    excerpts.all(pair => short <= pair.links().size < 2 * short)
  })
}

// Nor does a pair that was emptied into pieces hold on to anything.
fn emptied_pairs_fit() -> Bool {
  original = word_for_word(long)
  runs_within("keep the pairs that were cut into pieces", 4, () => {
    emptied = List.filled_by(200, _ => {
      var pair = copy original
      _ = pair.cut_into_pieces(short)
      pair
    })

    emptied.all(pair => pair == word_for_word(0))
  })
}

// Callers keep records too. If each had an entry for every old item, they'd take 64 MB.
fn records_fit() -> Bool {
  original = word_for_word(long)
  runs_within("keep the records of revisions", 4, () => {
    records = List.filled_by(200, _ => {
      var pair = copy original
      pair.revise([
        :replace(:left, Span(short, long), [0]),
        :move(:right, Span(0, short), long),
      ]).record
    })

    records.all(record => record.locate(:left, Span(0, long)) == [Span(0, short + 1)])
  })
}

fn main() -> u8 {
  var passed = sentences_fit()
  if not emptied_pairs_fit() { passed = false }
  if not records_fit() { passed = false }
  for shape in Shape.all {
    for call in Call.all {
      // A hub can't be cut.
      if call is :split_off | :cut_into_pieces and shape != :word_for_word { continue }
      for kept in Kept.all {
        if not excerpts_fit(shape, call, kept) { passed = false }
      }
    }
  }

  if passed { 0 } else { 1 }
}
