// The rules that take several calls to state. Each function makes the real calls, and is only here
// for its claim, which covers every input.

import ./bitsback { Model, Stack }
import ./core/likeliest

// Popping a block restores its symbols, and every bit that it borrowed.
pub fn a_block_comes_back(stack: Stack, model: Model, symbols: [u8]) -> Bool {
  claim result

  var changed = copy stack
  bitsback.push_block(edit changed, model, symbols)
  bitsback.pop_block(edit changed, model, symbols.size) == symbols and changed == stack
}

pub fn a_block_comes_back_by_its_likeliest_path(stack: Stack, model: Model, symbols: [u8]) -> Bool {
  claim result

  var changed = copy stack
  likeliest.push(edit changed, model, symbols)
  likeliest.pop(edit changed, model, symbols.size) == symbols and changed == stack
}

// What's pushed onto a stack is still there once the stack has been saved and read back.
pub fn a_saved_stack_comes_back(stack: Stack, bytes: [u8]) -> Bool {
  claim result

  var changed = copy stack
  changed.push_bytes(bytes)
  var restored = Stack.from_bytes(changed.to_bytes()) else return false
  restored.pop_bytes(bytes.size) == bytes and restored == stack
}

pub proof fn a_saved_model_comes_back(model: Model) {
  claim Model.from_bytes(model.to_bytes()) == model
}
