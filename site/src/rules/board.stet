// Everything that the page saves.
import json { Json }
import ./catalog { Catalog }
import ./roster { Roster }

pub data Board { catalog: Catalog, roster: Roster, is_sample: Bool = false }
pub Board is Json

pub fn Board.new() -> Board { Board { catalog: Catalog(), roster: Roster() } }
