// Guidance, which lets the student hear the end point coming.

// How much of the liquid has another color than its body. Only `wide` and `huge` are told as
// clouds.
pub type CloudSize = nothing | patch | wide | huge

// If the size is `nothing`, the color is the body's.
pub data Cloud { size: CloudSize, color: Str }
