// Converts between packed pixel layouts that are described by their channel masks.

pub module
