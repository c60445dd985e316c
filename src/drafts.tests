// Generated histories that are written a line at a time, with no care for what the reader accepts.
// Unlike the model's, they have thicknesses, and beds and fills in any order.

// The range is small so that levels often tie.
pub type Level = Int where 0 <= it <= 12
pub type Thickness = Int where 1 <= it <= 3

// The pits are 10 m square, and the east one is 20 m east of the west one.
pub type Site = west | east

pub type Entry =
  | deposit_to(Level)
  | deposit_thick(Thickness)
  | erode_to(Level)
  | fill(Site, Level)
  | other(Other)

// These leave no level behind, so they're drawn less often.
pub type Other = dig(Site, Level) | bevel(Level) | tilt | fault(is_reverse: Bool)

// Every draft starts with these.
pub const opening: List<Entry> = [:deposit_to(4), :other(:dig(:west, 1)), :other(:dig(:east, 2))]

// Returns the index of the newest dig at a site, which is the one that a fill there names.
pub fn newest_dig(entries: [Entry], site: Site) -> Int {
  entries.find_last_where(entry => entry is :other(:dig(its_site, _)) and its_site == site)
    else panic("the opening digs both sites")
}

// Returns a line for each entry. The one at index N names its rock rN, or its dig dN.
pub fn draft_lines(entries: [Entry]) -> List<Text> {
  List.filled_by(entries.size, index => match entries[index] {
    :deposit_to(z) => "deposit r{index} to {z}"
    :deposit_thick(thickness) => "deposit r{index} {thickness} thick"
    :erode_to(z) => "erode to {z}"
    :fill(site, z) => "fill d{newest_dig(entries[..index], site)} with r{index} to {z}"
    :other(:dig(site, z)) => {
      x = 20 * Int(site)
      "dig d{index} to {z} wall 90 around {x} 0  {x + 10} 0  {x + 10} 10  {x} 10"
    }
    :other(:bevel(z)) => "erode dip 5 toward E through 0 0 {z}"
    :other(:tilt) => "tilt 5 toward E about 0 0 0"
    :other(:fault(is_reverse)) =>
      "fault {if is_reverse { "reverse" } else { "normal" }} 2 dip 90 toward E through 5 0 0"
  })
}
