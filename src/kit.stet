// The kit file, which is everything that the kit maker supplies. The types of its parts have the
// ranges of their numbers, so each is checked as it's read.
import json { Json }
import ./disc { Plan }

pub data Kit { disc: Plan }

Kit is Json

pub fn parse(source: [u8]) -> Kit { json.decode_strict<Kit>(source, accepts_non_finite: false) }
