// Slow and obvious answers, from the textbook definitions. They use only a model's frequencies.

import ./model { Model }

pub fn transition(model: Model, from: Size, to: Size) -> F64 {
  F64(model.transition_frequency(from, to)) / 65_536.0
}

pub fn output(model: Model, state: Size, symbol: u8) -> F64 {
  F64(model.output_frequency(state, symbol)) / 65_536.0
}

// Returns -log2 P(symbols), summed over all paths. No coder with this model can expect to beat it.
pub fn information(model: Model, symbols: [u8]) -> F64 {
  states = model.states()
  var belief = List.filled(states, 1.0 / F64(states)), bits = 0.0
  for symbol in symbols {
    var next = List.filled(states, 0.0)
    for from in 0..states {
      for to in 0..states {
        next[to] += belief[from] * transition(model, from, to) * output(model, to, symbol)
      }
    }

    total = next.sum()
    bits -= total.log2()
    belief = next.map(chance => chance / total)
  }

  bits
}

// Returns -log2 P(path, symbols).
pub fn path_information(model: Model, path: [u8], symbols: [u8]) -> F64 {
  var bits = F64(model.states()).log2()
  for i, symbol in symbols {
    bits -= (transition(model, path[i], path[i + 1]) * output(model, path[i + 1], symbol)).log2()
  }

  bits
}

// Returns every path that could explain `count` symbols.
pub fn all_paths(model: Model, count: Size) -> List<List<u8>> {
  states = model.states()
  List.filled_by(states.pow(count + 1), n => {
    List.filled_by(count + 1, i => u8(n / states.pow(i) % states))
  })
}
