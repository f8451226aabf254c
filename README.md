# lending
An array that moves ranges, strides and lists of positions out as owned pieces, and puts each piece back where it belongs.
