// Compresses sequences that switch among hidden states, by bits-back coding.

pub module

import ./core/model
import ./core/stack

pub type Model = model.Model
pub type Stack = stack.Stack
pub type StateCount = model.StateCount
pub type StateWeights = model.StateWeights
