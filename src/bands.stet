// The bands of the wall that the potter leaves unglazed.
import ./wall { Micrometers }

// It goes all around the mug, between these heights above the foot.
pub data Band { low: Micrometers, high: Micrometers } where low < high
