// A driver for serial flash chips that describe themselves.

pub module
