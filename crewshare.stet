// Turns a boat's auction sales into owner and crew shares.
