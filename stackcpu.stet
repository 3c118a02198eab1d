// A two-stack processor that packs six five-bit opcodes into each word, and spills its on-chip
// stacks to memory while the bus is idle.

pub module

import ./isa

pub type Kind = isa.Kind

pub type Op = isa.Op
