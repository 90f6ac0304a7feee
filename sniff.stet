// Identifies data from a table of byte signatures, and says when it needs more bytes to be sure.

pub module

import ./sample

pub type Sample = sample.Sample
pub type Contradiction = sample.Contradiction
