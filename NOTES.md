# Notes

## Open questions
- SPEC.md doesn't say what a symbol is, or how small a model is. Here a symbol is a byte, and a model has 1 to 8 states.
- It doesn't say whether the smaller method is kept for each block or for the whole stream. Here it's for each block, since one choice for a whole stream would need memory for all of it. The result is never larger than either method alone.
- It doesn't say where the starting bits come from. Here each block starts from 32 bits, which are a checksum of the stream so far. Both methods pay for them.

## Rules that must always hold
1. I get back exactly the symbols that I compressed.
2. Every bit that the coder borrowed from my stack is back in its place after decoding.
3. Any symbol can be coded with any model: none has a frequency of zero, even if it was missing from the training data.
4. The sizes that I'm told are real ones, which include the model and the starting bits.
5. What's kept is never larger than bits-back coding alone, or than the likeliest path alone.
6. The memory that a stream needs depends on its block size, and not on its length.
7. Damaged input is refused, and never crashes my program.
