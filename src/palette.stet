// The game's colors, by their numbers in a terminal's 256. A terminal with 16 gets the nearest that
// it has, so a mark and its background have to be far enough apart to stay different there.
import extra/tui { Color }

pub const black: Color = :numbered(16)
pub const near_black: Color = :numbered(233)
pub const charcoal: Color = :numbered(235)
pub const dark_gray: Color = :numbered(237)
pub const ash_gray: Color = :numbered(239)
pub const stone_gray: Color = :numbered(240)
pub const mid_gray: Color = :numbered(245)
pub const light_gray: Color = :numbered(248)
pub const silver: Color = :numbered(249)
pub const off_white: Color = :numbered(252)
pub const white: Color = :numbered(231)

pub const maroon: Color = :numbered(52)
pub const red: Color = :numbered(160)
pub const brick_red: Color = :numbered(167)
pub const orange: Color = :numbered(208)
pub const amber: Color = :numbered(214)
pub const peach: Color = :numbered(216)
pub const ocher: Color = :numbered(179)
pub const olive: Color = :numbered(101)
pub const khaki: Color = :numbered(186)
pub const yellow: Color = :numbered(226)
pub const pale_yellow: Color = :numbered(229)
pub const cream: Color = :numbered(230)

pub const dark_green: Color = :numbered(22)
pub const sea_green: Color = :numbered(78)
pub const bright_green: Color = :numbered(82)
pub const soft_green: Color = :numbered(114)
pub const lime: Color = :numbered(118)
pub const yellow_green: Color = :numbered(149)
pub const mint: Color = :numbered(194)

pub const navy: Color = :numbered(17)
pub const deep_blue: Color = :numbered(25)
pub const sky_blue: Color = :numbered(81)
pub const gray_blue: Color = :numbered(109)
pub const aqua: Color = :numbered(116)
pub const pale_blue: Color = :numbered(153)
pub const slate_purple: Color = :numbered(60)
pub const lavender: Color = :numbered(146)
pub const lilac: Color = :numbered(183)
