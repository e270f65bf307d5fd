// The mineral, the shading and the lamp that the illustrator has chosen, which the browser keeps.
import json { Json }
import storage
import ../drawing/hatching { Style }
import ../drawing/light { Light }
import ../drawing/overshoot { Overshoot }
import ../minerals/catalog { Mineral }

data Choices is Json {
  mineral: Mineral = :quartz,
  style: Style = :feathered,
  is_tinted: Bool = true,
  lamp: Light = Light {},
  overshoot: Overshoot = 0,
}

live saved = storage.slot("choices", Choices {})

pub live mineral = @saved.value.mineral
pub live style = @saved.value.style
pub live is_tinted = @saved.value.is_tinted
pub live lamp = @saved.value.lamp
pub live overshoot = @saved.value.overshoot

pub fn choose_mineral(chosen: Mineral) { @saved.change(it => it.mineral = chosen) }
pub fn choose_style(chosen: Style) { @saved.change(it => it.style = chosen) }
pub fn set_tinted(is_on: Bool) { @saved.change(it => it.is_tinted = is_on) }
pub fn move_lamp(moved: Light) { @saved.change(it => it.lamp = moved) }
pub fn set_overshoot(chosen: Overshoot) { @saved.change(it => it.overshoot = chosen) }
