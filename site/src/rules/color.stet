// The color of the headline, of a tile or of the log's line.
pub type Color = red | amber | green
