// Binary floats of any precision, and coil inductances whose every digit can be trusted.

pub module
