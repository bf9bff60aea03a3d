// Where the parts of the picture go. A depth, height, room or margin is in CSS pixels, and a level
// is a share of the way down the canvas.

// During a dive, the colony swims in the open sea, above three layers of prey.

pub const stem_level = 0.32
pub const open_sea_landmark_level = 0.4

// The middle of the upper layer, and the step from there to each of the others.
pub const upper_layer_level = 0.59
pub const layer_step = 0.13

// What counts as pointing near the stem: from just above its floats, down to the upper layer's top.
pub const near_stem_top_level = 0.2
pub const near_stem_bottom_level = 0.52

// The final picture has these parts, from top to bottom:
//
//     gauges      HTML that floats over the canvas
//     lane        the colony, with the landmark behind it
//     captions    the landmark's name, and "Broke off"
//     diagram     three bands, each under its heading
//     ruler

// These two follow from the top inset and the font sizes in views/gauges.css. The first is how far
// down the text reaches when none of it wraps, which is as near as a landmark rises. The second
// allows for the line that wraps on a phone, and is where the lane starts.
pub const gauges_text_depth = 72.0
pub const gauges_depth = 84.0

// How much of the height below the gauges goes to the lane and the captions.
pub const lane_and_captions_share = 0.36

// A landmark's middle or waterline rests at the first level, unless it has to rise off the
// captions. It sinks to keep its masts a margin below the top, but never past the second level.
pub const landmark_resting_level = 0.33
pub const landmark_lowest_level = 0.7
pub const mast_margin = 4.0

pub const captions_height = 20.0

// How far the captions' baseline is above the diagram.
pub const captions_lift = 5.0

// "Broke off" is about 50 pixels wide. Its middle keeps this far from the right edge, and from the
// end of the landmark's name.
pub const broke_off_edge_room = 32.0
pub const broke_off_name_room = 36.0

// The landmark's name ends this far from the right edge, if it can't go on the left.
pub const name_margin = 6.0

// The room above a heading's first baseline, and below its last.
pub const heading_room_above = 18.0
pub const heading_room_below = 8.0
pub const heading_line_height = 15.0

// A heading's key has room after the title and after each entry, and wraps at the margin.
pub const room_after_title = 12.0
pub const room_after_key = 10.0
pub const key_margin = 4.0

// The ruler's height has its ticks and numbers, and a gap below the last band.
pub const ruler_height = 34.0

// How far the baseline of its numbers is above the foot of the canvas.
pub const ruler_numbers_lift = 14.0
