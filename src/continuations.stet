// Continuations to try besides the rest of a script. The same ones are tried at every save point,
// so that a stretch begins and ends where the state changes, and not where the luck does.

import random
import ./options { Options }

// Some of a script's continuations. Those that every script gets are only stored once.
pub data Batch<Input: Owned + Copy> { continuations: Frozen<List<List<Input>>>, is_shared: Bool }

// Returns each script's continuations, in the order that they're tried.
pub fn for_each_script<Input: Owned + Copy + Equal>(
  scripts: [List<Input>],
  given: [List<Input>],
  options: Options,
) -> List<List<Batch<Input>>> {
  shared = Batch { continuations: Frozen.of(choose(scripts, given, options)), is_shared: true }
  var batches = List<List<Batch<Input>>>()
  for own in take choose_own(scripts, given, options, shared.continuations) {
    batches.push([shared, Batch { continuations: Frozen.of(own), is_shared: false }])
  }

  batches
}

// Returns the user's own continuations, and then ones that are made from the inputs in use.
fn choose<Input: Owned + Copy + Equal>(
  scripts: [List<Input>],
  given: [List<Input>],
  options: Options,
) -> List<List<Input>> {
  inputs = inputs_of(scripts + given)
  if inputs.is_empty() { return [] }
  distinct(given + make_up(inputs, options))
}

// With more inputs than the breadth, one script's may be crowded out of the `shared` continuations.
// Returns, for each script, the others that it would get alone.
fn choose_own<Input: Owned + Copy + Equal>(
  scripts: [List<Input>],
  given: [List<Input>],
  options: Options,
  shared: [List<Input>],
) -> List<List<List<Input>>> {
  if inputs_of(scripts + given).size <= options.breadth { return List.filled(scripts.size, []) }

  given_inputs = inputs_of(given)
  scripts.map(script => {
    inputs = distinct(script) + given_inputs.filter(input => not script.has(input))
    if inputs.is_empty() { return [] }
    distinct(make_up(inputs, options)).filter(continuation => not shared.has(continuation))
  })
}

fn inputs_of<Input: Owned + Copy + Equal>(lists: [List<Input>]) -> List<Input> {
  distinct(lists.flat_map(list => list))
}

fn make_up<Input: Owned + Copy>(inputs: [Input], options: Options) -> List<List<Input>> {
  var rng = random.new(options.seed)
  chosen = if inputs.size <= options.breadth {
    copy inputs
  } else {
    rng.sample(inputs, options.breadth)
  }

  // Holding one input runs out timers and fills up counters, which random inputs seldom do.
  held = chosen.map(input => List.filled(options.depth, input))
  mixed = List.filled_by(options.breadth, _ => {
    List.filled_by(options.depth, _ => inputs[rng.below(inputs.size)])
  })

  short_sequences(chosen, options) + held + mixed
}

// Returns every sequence of one input, then of two, and so on while those fit in the breadth. With
// only one input they always do, so the breadth limits their length too.
fn short_sequences<Input: Owned + Copy>(inputs: [Input], options: Options) -> List<List<Input>> {
  var all = List<List<Input>>(), longest: List<List<Input>> = [[]]
  for _ in 0..min(options.depth, options.breadth) {
    if longest.size * inputs.size > options.breadth { break }
    longest = longest.flat_map(sequence => inputs.map(input => sequence + [input]))
    all.extend(longest)
  }

  all
}

fn distinct<Item: Owned + Equal>(take items: List<Item>) -> List<Item> {
  var kept = List<Item>()
  for item in take items { kept.push_unique(item) }

  kept
}
