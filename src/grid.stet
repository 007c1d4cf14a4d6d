// Places and directions on the reef.

// A cell of the reef. x grows to the east and y to the south, as on the screen.
pub data Spot { x: Int, y: Int }
