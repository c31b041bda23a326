# coilfloat
Binary floats of any precision, and coil inductances whose every digit can be trusted. SPEC.md describes it, and NOTES.md has its rules.
