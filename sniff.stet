// Identifies data from a table of byte signatures, and says when it needs more bytes to be sure.

pub module

import ./byte_test
import ./hierarchy
import ./pointer
import ./sample
import ./signature
import ./view

pub type Sample = sample.Sample
pub type Contradiction = sample.Contradiction
pub type Range = view.Range
pub type Test = byte_test.Test
pub type InvalidTest = byte_test.InvalidTest
pub type Pointer = pointer.Pointer
pub type Format = pointer.Format
pub type Signature = signature.Signature
pub type Evidence = signature.Evidence
pub type InvalidTable = hierarchy.InvalidTable
