// The card's inks. Orange is kept for shoes that are in step, and red for blame.
import ./canvas { rgb }

pub const paper = rgb(0xf6f1e4)
pub const white = rgb(0xffffff)
pub const navy = rgb(0x17304f)
pub const grey = rgb(0x8794a1)
pub const red = rgb(0xd7192d)
pub const green = rgb(0x14874e)
pub const orange = rgb(0xff7a00)
