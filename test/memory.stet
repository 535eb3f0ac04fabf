// Keeps many small pairs that were made from long ones, and fails if they hold on to the memory of
// what they no longer have.

import linked { Cut, Link, Linked, Problem }
import tasks

// Returns false, and says why, if the work needs more memory than that.
fn fits(title: Str, megabytes: Int, work: concurrent fn() -> Int fails Problem) -> Bool {
  limits = tasks.Limits { memory: megabytes << 20 }
  _ = tasks.isolated(limits, work) catch tasks.StopReport(report) {
    Console.print("{title}: {report}")
    return false
  }

  true
}

fn numbers(size: Size) -> List<Int> { List.filled_by(size, at => at) }

fn word_for_word(size: Size) -> Linked<Int> {
  Linked.new(numbers(size), numbers(size), List.filled_by(size, at => Link(at, at)))
}

// The whole text takes about 2 MB, and so should its sentences.
fn sentences_fit() -> Bool {
  fits("cut a text into sentences, first to last", 16, () => {
    var rest = word_for_word(20_000), sentences = List<Linked<Int>>()
    while rest.size(:left) > 0 {
      tail = rest.split_off(Cut(20, 20))
      sentences.push(replace(edit rest, tail))
    }

    sentences.size
  })
}

fn main() -> u8 {
  if sentences_fit() { 0 } else { 1 }
}
