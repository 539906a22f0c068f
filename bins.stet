// Compresses arrays of numbers that are lumpy, long-tailed and in no useful order.

pub module

import ./codec/keys

pub type Family = keys.Family

pub type Kind = keys.Kind
