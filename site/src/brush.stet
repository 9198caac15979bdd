// What the next stroke paints with.
import ./rules/picture { Color }

const first_color = Color.turmeric

// This is none for the eraser.
pub var color: Color? = first_color

pub fn choose(chosen: Color?) { @color = chosen }

pub fn put_eraser_away() { @color = @color else first_color }
