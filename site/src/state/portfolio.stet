// The drawings that have been taken off the sheet, newest first.
import json { Json }
import ../minerals/crystal { Crystal, most_crystals }
import ../sketching/camera { Camera }

pub const most_sheets = 10

pub data EarlierSheet is Json { crystals: List<Crystal>, camera: Camera }
  where crystals.size <= most_crystals

// Puts a sheet on top. It takes the place of any that has the same crystals, or else of the oldest
// if there's no room.
pub fn with_added(sheets: [EarlierSheet], newest: EarlierSheet) -> List<EarlierSheet> {
  var kept: List<EarlierSheet> = [newest]
  kept.append(sheets.filter(sheet => sheet.crystals != newest.crystals))
  kept.truncate(most_sheets)
  kept
}
