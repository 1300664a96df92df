// Compresses sequences that switch among hidden states, by bits-back coding.

pub module

import ./core/stack

pub type Stack = stack.Stack
