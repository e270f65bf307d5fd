// How the illustrator has set up the pen.
import ../minerals/catalog { Mineral }

pub var mineral = Mineral.quartz

pub fn choose_mineral(chosen: Mineral) { @mineral = chosen }
