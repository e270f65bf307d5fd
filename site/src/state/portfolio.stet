// The drawings that have been taken off the sheet, newest first.
import json { Json }
import ../minerals/crystal { Crystal }
import ../sketching/camera { Camera }

// With many more than this, the cluster would be slow to turn.
pub const most_crystals = 80
pub const most_sheets = 10

pub data Sheet is Json { crystals: List<Crystal>, camera: Camera }
  where crystals.size <= most_crystals

// Puts a sheet on top. It takes the place of any that has the same crystals, or else of the oldest
// if there's no room.
pub fn with_added(sheets: [Sheet], newest: Sheet) -> List<Sheet> {
  var kept: List<Sheet> = [newest]
  kept.append(sheets.filter(sheet => sheet.crystals != newest.crystals))
  kept.truncate(most_sheets)
  kept
}
