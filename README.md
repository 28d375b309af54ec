# crewshare

A library for C programs that turns a boat's auction sales into owner and crew shares. SPEC.md describes it.
