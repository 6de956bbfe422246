// A driver for serial flash chips that describe themselves.

pub module

import ./parameters

pub type Erase = parameters.Erase

pub type Suspend = parameters.Suspend

pub type Timing = parameters.Timing

pub type BlockSize = parameters.BlockSize

pub type Parameters = parameters.Parameters
pub type Flaw = parameters.Flaw
