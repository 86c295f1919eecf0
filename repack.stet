// Converts between packed pixel layouts that are described by their channel masks.

pub module

import ./layout

pub type Channel = layout.Channel
pub type Layout = layout.Layout
pub type LayoutError = layout.LayoutError
pub type PixelSize = layout.PixelSize
