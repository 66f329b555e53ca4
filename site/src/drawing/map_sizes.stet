// The sizes that the map's drawing and its layout have to agree on, in the map's own units. One
// that depends on another is worked out from it, so change a number here and the rest follow.
// map_layout.tests has its own figures for what's drawn, which then have to be measured again.

// The least room between two things that mustn't touch.
const clearance = 2

// The baselines of a point's labels, below its middle. They suit the font sizes in network_map.css.
// Only a box has the third.
const line_height = 15
pub const name_y = 31
pub const change_y = name_y + line_height
pub const blame_y = change_y + line_height
const blame_bottom = blame_y + 3

// A marker is the rectangle around a point and its first two labels, which can be clicked.
pub const marker_half_width = 42
pub const marker_above = 20
const marker_below = change_y + 6
pub const marker_width = 2 * marker_half_width
pub const marker_height = marker_above + marker_below
pub const widest_label = F64(marker_width - clearance)

// The Read next bubble has round ends, and a tail that touches the top of the marker.
pub const bubble_half_length = 28
pub const bubble_height = 17
pub const bubble_tail_half_width = 6
pub const bubble_bottom = marker_above + 5
pub const bubble_top = bubble_bottom + bubble_height

// A row of boxes leaves room for one's last label, and for the bubble of the one below it.
pub const row_height = blame_bottom + bubble_top
pub const home_spacing = marker_width + 6

// Homes hang this far below their row, so a box on the next row needs more room for its bubble.
pub const drop_length = 34
pub const bubble_room = drop_length + marker_below + clearance + bubble_top - row_height

// From the map's edge to the middle of the nearest point.
pub const top_margin = bubble_top + 10
pub const right_margin = marker_half_width + 8

// How far a shaded branch reaches from the middles of its outermost points.
pub const branch_beside = marker_half_width + clearance
pub const branch_above = marker_above + clearance
pub const branch_below = marker_below + clearance
